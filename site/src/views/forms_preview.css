p, ul, h3 { margin: 0; }
.summary { font-weight: 600; }
section { display: grid; gap: 0.4rem; }
h3 { font-size: 0.875rem; }
ul { display: grid; gap: 0.4rem; padding: 0; list-style: none; font-size: 0.875rem; }
ul:empty { display: none; }
li { margin: 0; }

.names { display: flex; flex-wrap: wrap; }
.names li { padding: 0.1rem 0.6rem; border-radius: 10px; background: var(--paper); }
.problems li { display: grid; gap: 0.3rem; padding: 0.5rem 0.8rem; border-radius: 10px; background: var(--paper); }
.problems > li { border-inline-start: 3px solid var(--above); }
.problems > .skipped { border-color: var(--flag); }
.doubt { display: flex; flex-wrap: wrap; align-items: center; gap: 0.3rem 1rem; }
.doubt p { flex: 1 1 16rem; }
.doubt :global(input) { width: 15rem; max-width: 100%; }
