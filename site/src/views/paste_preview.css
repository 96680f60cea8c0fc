.alert { margin: 0; }

.preview { overflow-x: auto; padding: 0.4rem 0.8rem; border-radius: 10px; background: var(--paper); }
table { width: 100%; font-size: 0.85rem; }
th, td { height: auto; padding: 0.25rem 0.5rem; border: 0; text-align: center; }
th { color: var(--foreground); font-weight: 600; }
tr > :first-child { text-align: start; }
thead td { color: var(--muted-foreground); font-size: 0.72rem; }
