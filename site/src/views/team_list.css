nav { display: grid; gap: 0.4rem; }
h2 { margin-top: 0.5rem; }
ul { list-style: none; margin: 0; padding: 0; display: grid; gap: 2px; }
li { min-width: 0; margin: 0; }

.entry {
  display: flex;
  align-items: center;
  gap: 0.5rem;
  width: 100%;
  min-height: 2.2rem;
  padding: 0 0.6rem;
  border-radius: var(--radius);
  text-align: start;
}

.entry:hover { background: var(--accent); }
.entry[aria-current="page"] { background: var(--card); box-shadow: 0 0 0 1px var(--border); font-weight: 600; }
.name { flex: 1; overflow: hidden; text-overflow: ellipsis; white-space: nowrap; }

@media (max-width: 52rem) {
  ul { display: flex; overflow-x: auto; padding: 2px; }
  li { flex: none; }
}
