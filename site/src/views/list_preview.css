p, ul, dl, dt, dd { margin: 0; }
.summary { font-weight: 600; }
ul, dl { display: grid; gap: 0.5rem; font-size: 0.875rem; }
ul { padding: 0; list-style: none; }
dl > div { padding: 0.5rem 0.8rem; border-radius: 10px; background: var(--paper); }
dt { color: var(--foreground); font-weight: 600; }
