.team-mark { display: flex; align-items: center; gap: 0.6rem; color: var(--muted-foreground); white-space: nowrap; }
.team-mark input { width: 4.5rem; font-size: 1.15rem; font-weight: 700; text-align: center; color: var(--foreground); }

.overview { display: flex; flex-wrap: wrap; gap: 1.25rem; align-items: stretch; }
