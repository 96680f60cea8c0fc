.paste { width: min(42rem, 100%); max-width: calc(100% - 1rem); }
form { display: grid; grid-template-columns: minmax(0, 1fr); gap: 0.9rem; max-width: none; }
form > * { margin: 0; }
textarea { width: 100%; min-height: 7rem; max-height: 11rem; font: 0.85rem/1.5 var(--font-mono, monospace); tab-size: 9; }

.choices { display: flex; flex-wrap: wrap; gap: 0.4rem 1.2rem; }
.choices label { font-size: 0.875rem; font-weight: 400; }
.fields { display: grid; grid-template-columns: minmax(0, 1fr) 8rem; gap: 0.75rem; }
