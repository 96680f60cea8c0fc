.notice { display: flex; flex-wrap: wrap; align-items: center; gap: 0.4rem 1rem; padding: 0.55rem 0.6rem 0.55rem 1rem; border-radius: 10px; background: var(--selected); font-size: 0.875rem; }
.notice p { flex: 1 1 20rem; margin: 0; }
.notice button { background: var(--card); }

.invitation { align-items: center; padding-block: 5rem; text-align: center; }
.invitation > :global(svg) { width: 3rem; height: 3rem; color: var(--primary-text); stroke-width: 1.25; }
.invitation :is(h1, p) { max-width: 27rem; margin: 0; }
.invitation p { color: var(--muted-foreground); }

.panel.offer { flex-flow: row wrap; align-items: center; padding-block: 0.7rem; }
.pitch { display: grid; flex: 1 1 14rem; gap: 0.5rem; justify-items: start; font-size: 0.875rem; }
.pitch p { margin: 0; }

.fold { display: contents; }
.unfold { display: none; }

@media (max-width: 52rem) {
  .fold:not(.unfolded) { display: none; }
  .unfold { display: inline-flex; }
}
