.triangle { border: 0; border-radius: 0; background: none; --figure-size: 0.85rem; }

.triangle :global(table) {
  border-collapse: separate;
  border-spacing: 0;
  font-size: var(--figure-size);
}

.triangle :global(thead th) {
  height: 1.8rem;
  padding: 0 0.5rem;
  border: 0;
  background: var(--card);
  text-align: center;
}

.triangle :global(thead th:first-child) { padding-left: 0; text-align: left; }
.triangle :global(thead th:last-child) { padding-right: 0; text-align: right; }

.year, .factors { --row-background: var(--card); }

.year > *, .factors > * {
  height: 2.45rem;
  padding: 0 0.45rem;
  border: solid var(--card);
  border-width: 0 2px 2px 0;
  text-align: right;
  white-space: nowrap;
}

.triangle tr th:first-child {
  position: sticky;
  left: 0;
  box-shadow: none;
  z-index: 2;
  width: 3.6rem;
  padding-left: 0;
  background: var(--card);
  color: var(--foreground);
  font-weight: 600;
  text-align: left;
}

.triangle td {
  position: relative;
  min-width: 5.6em;
  overflow: visible;
  border-radius: 6px;
  transition: background-color 0.25s;
}

.estimated { display: block; color: var(--choice); font-size: 0.75em; line-height: 0.7; }
.recorded { background: var(--secondary); }
.earlier-evidence { background: var(--evidence-faint); color: var(--evidence); }
.evidence { background: var(--evidence-soft); color: var(--foreground); }
.projected { background: var(--projected-soft); color: var(--projected); }
.base { box-shadow: inset 0 0 0 2px var(--projected-mark); }
.to-pay { padding-right: 0; font-weight: 600; }

.future { padding: 0; }

.future button {
  display: block;
  width: 100%;
  height: 2.32rem;
  padding: 0 0.4rem;
  border: 1px dashed color-mix(in srgb, var(--projected-mark) 50%, transparent);
  border-radius: 5px;
  font-style: italic;
  text-align: right;
}

.projected button { border-color: transparent; animation: arrive 0.35s ease-out; }
.future button:hover { border: 1px solid var(--projected-mark); }
.future button[aria-current] { background: var(--projected); color: var(--card); }

/* A factor sits on the line between the two ages that it joins. */
.triangle tr.factors th:first-child { color: var(--muted-foreground); font-weight: 500; }
.factors td { padding: 0 0 0.3rem; background: none; }

.factor {
  position: absolute;
  top: 0.35rem;
  left: -1px;
  translate: -50%;
  z-index: 1;
  min-width: 5.2em;
  padding: 0.2rem 0.3rem;
  border: 1px dashed var(--input);
  border-radius: 1rem;
  color: var(--muted-foreground);
  font-size: 0.95em;
  text-align: center;
  --tone: var(--evidence);
}

.factor.derived { border: 1px solid var(--tone); color: var(--tone); font-weight: 600; }
.factor.unmeasured { --tone: var(--choice); }
.factor:hover { background: var(--evidence-faint); }
.factor[aria-current] { background: var(--tone); color: var(--card); }

.mark {
  width: 1rem;
  height: 1rem;
  min-height: 0;
  padding: 0;
  background: var(--card);
  border: 1.5px solid var(--choice);
  border-radius: 50%;
  color: var(--choice);
  font-size: 0.7rem;
  font-weight: 700;
  line-height: 0.85rem;
  text-align: center;
}

.mark::before { content: "!"; }
.mark.left-out { background: var(--choice); color: var(--card); }
.mark.left-out::before { content: "×"; }
button.mark { position: absolute; top: -0.15rem; left: -1px; z-index: 1; translate: -50%; }
button.mark::after { content: ""; position: absolute; inset: -0.6rem; }

.legend {
  display: flex;
  flex-wrap: wrap;
  gap: 0.3rem 1.2rem;
  margin: 0;
  padding: 0;
  list-style: none;
}

.legend li { display: flex; align-items: center; gap: 0.4rem; margin: 0; }
.legend i { width: 1.1rem; height: 0.8rem; border: 1px solid var(--border); border-radius: 3px; }

@media (max-width: 40rem), print {
  .year > * { height: 1.9rem; }
  .future button { height: 1.77rem; min-height: 0; }
}

.triangle.dense { --figure-size: 0.76rem; }

@media (max-width: 79rem) {
  .triangle { --figure-size: 0.76rem; }
}

/* While a wide triangle scrolls, its answers stay in view. */
@media screen and (min-width: 40rem) {
  .triangle :global(tr > :last-child) {
    position: sticky;
    right: 0;
    z-index: 2;
    background: var(--card);
  }
}

/* Paper can't scroll, so a wide triangle shrinks to fit. A sheet takes 115 digits, with room left
   for the cells' borders, which never shrink below a pixel. */
@media print {
  .triangle :global(table) { zoom: min(1, 115 / var(--digits-across)); }

  /* Pinned names would follow the window's scrolling, and pile up away from their rows. */
  .triangle tr th:first-child { position: static; }
}

@keyframes arrive {
  from { opacity: 0; translate: -0.8rem; }
}
