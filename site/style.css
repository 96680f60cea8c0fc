@import "stet/look";

@palette { color: #1f5f6b; gray: warm }

:root {
  --font-heading: "Iowan Old Style", "Palatino Linotype", Palatino, Georgia, "Liberation Serif", serif;
  --paper: light-dark(#f7f4ee, #171614);
  --above: light-dark(#1fa398, #1d9c92);
  --below: light-dark(#e5627a, #d9526c);
  --above-text: light-dark(#0b6b63, #6fd8cd);
  --below-text: light-dark(#b02a47, #ff9db0);
  --flag: light-dark(#d98200, #ffb23e);
}

html, body { background: var(--paper); }
h1, h2 { font-family: var(--font-heading); }

.app {
  display: grid;
  grid-template-columns: 16rem minmax(0, 1fr);
  gap: 0 1.75rem;
  max-width: 96rem;
  margin-inline: auto;
  padding: 0 1.5rem 4rem;
}

.top-bar {
  grid-column: 1 / -1;
  display: flex;
  align-items: center;
  gap: 0.25rem;
  min-height: 3.5rem;
  margin-bottom: 1.25rem;
  border-bottom: 1px solid var(--border);
}

.title { display: flex; align-items: center; gap: 0.5rem; margin: 0; margin-inline-end: auto; font: 700 1.2rem var(--font-heading); white-space: nowrap; }
.title svg { color: var(--primary-text); }

.sidebar, main { display: grid; grid-template-columns: minmax(0, 1fr); gap: 1.25rem; align-content: start; }

@media screen and (min-width: 52.01rem) {
  .sidebar { position: sticky; top: 0.75rem; align-self: start; max-height: calc(100dvh - 1.5rem); margin: -4px; padding: 4px; overflow-y: auto; }
}

.eyebrow { margin: 0; color: var(--muted-foreground); font: 600 0.72rem var(--font-sans); letter-spacing: 0.07em; text-transform: uppercase; }

.screen-header { display: flex; flex-wrap: wrap; align-items: center; gap: 0.6rem; }
.screen-header h1 { margin: 0; margin-inline-end: auto; font-size: 2rem; overflow-wrap: anywhere; }

.panel {
  display: flex;
  flex-direction: column;
  gap: 0.9rem;
  min-width: 0;
  padding: 1.1rem 1.25rem;
  border: 1px solid var(--border);
  border-radius: 14px;
  background: var(--card);
}

.panel > header { display: flex; flex-wrap: wrap; align-items: center; justify-content: space-between; gap: 0.5rem; }
.panel :is(table, tr) { --row-background: var(--card); }
.panel h2 { margin: 0; font-size: 1.25rem; }
.legend { margin: 0; color: var(--muted-foreground); font-size: 0.8rem; }

dialog h2 { margin: 0; font-size: 1.5rem; }

.up { color: var(--above-text); }
.down { color: var(--below-text); }
.level { color: var(--muted-foreground); }

@media (max-width: 52rem) {
  .app { grid-template-columns: minmax(0, 1fr); padding-inline: 0.75rem; }
  .top-bar { margin-bottom: 0.75rem; }
  .sidebar { gap: 0.5rem; margin-bottom: 0.25rem; }
  main { gap: 0.6rem; }
  .panel { padding: 0.9rem 0.75rem; }
}

@media print {
  html, body { background: none; }
  .app { display: block; padding: 0; }
  .top-bar, .sidebar { display: none; }
  .panel { break-inside: avoid; }
}
