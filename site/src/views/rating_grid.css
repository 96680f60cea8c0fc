/* A large team's grid asks for more room, which moves the flags below it. */
.ratings { --name-width: 7rem; --cell-width: 3.7rem; flex: 3 1 calc(14rem + var(--members) * 4rem); }

/* The names stay put as it scrolls, so a cell that gets the focus has to be brought clear of them. */
.scroller { overflow-x: auto; position: relative; scroll-padding-left: calc(var(--name-width) + 0.5rem); }

table {
  width: 100%;
  min-width: calc(var(--name-width) + 3.5rem + var(--members) * var(--cell-width));
  table-layout: fixed;
  border-collapse: separate;
  border-spacing: 4px;
  font-variant-numeric: tabular-nums;
}

tr, tr:hover { background: none; }
th, td { padding: 0; border: 0; text-align: center; vertical-align: middle; }
th { color: var(--foreground); font-size: 0.9rem; font-weight: 600; line-height: 1.2; }
thead th, .corner { padding-bottom: 0.3rem; vertical-align: bottom; }
th { overflow: hidden; text-overflow: ellipsis; white-space: normal; }

th[scope="row"], .corner {
  position: sticky;
  left: 0;
  z-index: 1;
  width: var(--name-width);
  background: var(--card);
  text-align: start;
  white-space: normal;
}

.corner, .form-status { color: var(--muted-foreground); font-size: 0.72rem; font-weight: 400; }
.form-status { display: block; }

.cell {
  --hue: var(--above);
  height: 2.9rem;
  border-radius: 7px;
  background: color-mix(in oklab, var(--hue) calc(var(--heat) * 0.62), var(--secondary));
  transition: background-color 0.2s;
}

.cell.below { --hue: var(--below); }
.cell.uncounted { background: none; box-shadow: inset 0 0 0 1px var(--border); color: var(--muted-foreground); }
.cell.self.uncounted { background: repeating-linear-gradient(135deg, var(--secondary) 0 2px, transparent 2px 7px); }

.cell.paired { outline: 2.5px solid var(--flag); outline-offset: -1px; }

.count { width: 3.2rem; }
th.count { color: var(--muted-foreground); font-size: 0.72rem; font-weight: 400; }

.cell input {
  width: 100%;
  min-width: 0;
  height: 100%;
  padding: 0;
  border: 0;
  border-radius: inherit;
  background: none;
  box-shadow: none;
  color: inherit;
  text-align: center;
}

.cell input, .share { font-size: 1rem; font-weight: 600; }
.cell.uncounted input { font-weight: 400; }
.cell input::placeholder { font-size: 0.75rem; }
.cell input:focus { outline: 2px solid var(--ring); background: var(--card); }

.contributions > * { padding-top: 0.6rem; color: var(--muted-foreground); font-size: 0.85rem; font-weight: 400; }
.marks strong { display: block; font-size: 1.35rem; line-height: 1.2; }
.marks small { font-size: 0.8rem; font-weight: 600; }

.ramp {
  display: inline-block;
  width: 4rem;
  height: 0.55rem;
  margin-inline: 0.1rem;
  border-radius: 1rem;
  background: linear-gradient(to right in oklab, var(--below), var(--secondary), var(--above));
}

@media (max-width: 30rem) {
  .ratings { --name-width: 3.9rem; --cell-width: 2.7rem; }
  table { border-spacing: 2px; }
  th { font-size: 0.78rem; }
  .count { width: 2.5rem; }
  .contributions > * { font-size: 0.66rem; }
  .marks strong { font-size: 1.05rem; }
}
