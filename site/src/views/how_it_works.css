.how-it-works { width: min(40rem, 100%); max-width: calc(100% - 1rem); }
h2 { outline: none; }
ol, ul { margin-block: 0.75rem 1.25rem; padding-inline-start: 1.3rem; }
li + li { margin-top: 0.5rem; }
p { color: var(--muted-foreground); }
.sum { white-space: nowrap; }
