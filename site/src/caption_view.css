.caption { margin: 0; padding: 0.15rem 0.55rem; background: #000; color: #cfcde0; font: 0.9rem var(--font-mono); white-space: nowrap }
.caption:first-child { color: #fff; font-weight: 700 }

/* Captions keep to the pavement, so a narrow window shows only the first few. The latest of those
   makes room for the hardest knock when that comes. */
@media (max-width: 82rem) {
  .caption:nth-child(n + 4):not(.hardest), .caption:nth-child(3):has(~ .hardest) { display: none }
}

@container (max-width: 36rem) {
  .caption:nth-child(n + 3):not(.hardest), .caption:nth-child(2):has(~ .hardest) { display: none }
}

/* Where they may take two rows, both have to fit, and so does the longest caption. */
@container (max-width: 60rem) {
  .caption { padding: 0 0.3rem; font-size: min(0.9rem, 3.7cqw, 37cqh); line-height: 1.2 }
}
