.caption { margin: 0; padding: 0.15rem 0.55rem; background: #000; color: #cfcde0; font: 0.9rem var(--font-mono); white-space: nowrap }
.caption:first-child { color: #fff; font-weight: 700 }
