.feedback-cards { display: grid; grid-template-columns: repeat(auto-fill, minmax(min(17rem, 100%), 1fr)); gap: 0.75rem; }
.feedback { padding: 0.55rem 0.9rem 0.9rem; border-radius: 10px; background: var(--paper); }
.feedback header { display: flex; align-items: center; justify-content: space-between; }
.feedback button { margin-inline-end: -0.4rem; }
h3 { margin: 0; font: 700 0.95rem var(--font-sans); overflow-wrap: anywhere; }
.explanation { margin: 0.2rem 0 0; font: 1rem/1.4 var(--font-heading); }
.caution { margin: 0.5rem 0 0; color: var(--warning); font-size: 0.8rem; }
