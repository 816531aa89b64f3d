.caption { margin: 0; padding: 0.15rem 0.55rem; background: #000; color: #cfcde0; font: 0.9rem var(--font-mono); white-space: nowrap }
.caption:first-child { color: #fff; font-weight: 700 }

/* Captions keep to the pavement, so a narrow window shows only the first few. */
@media (max-width: 82rem) {
  .caption:nth-child(n + 4) { display: none }
}

@media (max-width: 36rem) {
  .caption { padding-block: 0; font-size: 0.8rem }
  .caption:nth-child(n + 3) { display: none }
}
