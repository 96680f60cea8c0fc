.import { width: min(46rem, 100%); max-width: calc(100% - 1rem); padding-bottom: 0; }
.body { display: grid; grid-template-columns: minmax(0, 1fr); gap: 0.9rem; overflow-wrap: anywhere; }
.body > * { margin: 0; }
textarea { width: 100%; min-height: 6rem; max-height: 9rem; font: 0.85rem/1.5 var(--font-mono, monospace); tab-size: 12; }

/* A preview can run to hundreds of lines, so the buttons stay in view. */
footer { display: flex; justify-content: end; gap: 0.5rem; position: sticky; bottom: 0; padding-block: 0.75rem 1rem; border-top: 1px solid var(--border); background: var(--popover); }
