.findings { flex: 2 1 19rem; gap: 0.7rem; }

.flag {
  display: grid;
  gap: 0.4rem;
  justify-items: start;
  padding: 0.75rem 0.9rem;
  border-radius: 10px;
  background: var(--warning-soft);
  font-size: 0.875rem;
}

.flag.settled { background: var(--secondary); }
.flag p { margin: 0; }
.flag button { background: var(--card); box-shadow: 0 0 0 1px var(--border); margin-top: 0.2rem; max-width: 100%; white-space: normal; }
h3, .clear { display: flex; align-items: center; gap: 0.5rem; margin: 0; }
h3 { font: 700 0.95rem var(--font-sans); }
h3 :global(svg) { flex: none; color: var(--warning); }

.clear, .note { margin: 0; padding: 0.75rem 0.9rem; border-radius: 10px; font-size: 0.875rem; }
.clear { background: var(--success-soft); color: var(--success); }
.clear :global(svg) { flex: none; }
.note { background: var(--secondary); }
