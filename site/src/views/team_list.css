nav { display: grid; grid-template-columns: minmax(0, 1fr); gap: 0.4rem; }
h2.eyebrow { padding-top: 0.6rem; }
ul { list-style: none; margin: -2px; padding: 2px; display: grid; gap: 2px; max-height: 40vh; overflow-y: auto; }
li { min-width: 0; margin: 0; }

.entry {
  display: flex;
  align-items: center;
  justify-content: start;
  gap: 0.5rem;
  width: 100%;
  min-height: 2.2rem;
  padding: 0 0.6rem;
  border-radius: var(--radius);
  text-align: start;
}

.entry:hover { background: var(--accent); }
.entry[aria-current="page"] { background: var(--card); box-shadow: 0 0 0 1px var(--border); font-weight: 600; }
.name { flex: 1; overflow: hidden; text-overflow: ellipsis; white-space: nowrap; }

@media (max-width: 52rem) {
  nav { grid-template-columns: 1fr 1fr; }
  nav > .entry { grid-column: 1 / -1; }
  h2 { display: none; }
  ul { display: flex; grid-area: 2 / 1 / 3 / -1; overflow-x: auto; }
  li { flex: none; }
}
