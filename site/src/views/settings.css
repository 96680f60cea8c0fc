details { margin: 0; padding: 0.7rem 0; border: 0; border-top: 1px solid var(--border); }
summary { padding: 0.2rem 0; }

.setting { display: grid; grid-template-columns: minmax(0, 1fr) 2.9rem 2.3rem; gap: 0.15rem 0.5rem; align-items: center; margin-top: 0.7rem; }
.words { grid-column: 1 / -1; }

.switch { font-size: 0.875rem; font-weight: 400; }
.setting input { width: 100%; min-width: 0; }
.amount { min-height: 1.8rem; padding: 0; font-weight: 600; text-align: center; }
.unit { color: var(--muted-foreground); font-size: 0.8rem; }
.switch { margin-block: 0.9rem 0.4rem; }

@media (max-width: 52rem) { details { padding-block: 0; } details[open] { padding-bottom: 0.5rem; } }
