.without { display: inline-block; padding: 0.15rem 0.4rem; border-radius: 6px; white-space: nowrap; }
.without small { display: inline-block; min-width: 2rem; font-size: 0.75rem; }
.without.swing { background: var(--warning-soft); box-shadow: inset 0 0 0 1px var(--flag); font-weight: 700; }

.spread { position: relative; min-width: 12rem; height: 1.5rem; margin-inline: 0.4rem; background: linear-gradient(var(--border), var(--border)) center / 100% 2px no-repeat; }
.spread > * { position: absolute; top: 50%; translate: -50% -50%; transition: left 0.2s, right 0.2s; }
.legend > span { display: inline-block; margin-inline-start: 0.9rem; vertical-align: middle; }

.band { height: 0.6rem; translate: 0 -50%; background: color-mix(in oklab, var(--ring) 22%, transparent); }
.dot { width: 0.8rem; height: 0.8rem; border-radius: 50%; background: var(--primary-text); box-shadow: 0 0 0 2px var(--card); }
.tick { width: 2px; height: 0.75rem; background: var(--ring); }
.team-line { height: 1rem; border-inline-start: 1px dashed var(--muted-foreground); }
.spread .team-line { height: 2.2rem; }

@media (max-width: 30rem) { .spread { min-width: 8rem; } }

/* Full names would make the table too wide if its headings didn't wrap. */
.what-ifs :global(thead th), .what-ifs :global(thead th *) { white-space: normal; }
