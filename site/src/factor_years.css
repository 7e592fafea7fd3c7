.year { display: flex; align-items: center; gap: 0.5rem; font-weight: 600; cursor: pointer; }
.year input { margin: 0; }

.growth {
  position: relative;
  display: flex;
  align-items: baseline;
  justify-content: space-between;
  min-width: 7.6rem;
  padding: 0.1rem 0.4rem;
  isolation: isolate;
}

.growth i {
  position: absolute;
  inset: 0 auto 0 0;
  z-index: -1;
  background: var(--evidence-soft);
  border-radius: 4px;
}

.growth small { color: var(--choice); font-weight: 600; }
.unusual i { background: var(--choice-soft); box-shadow: inset 0 0 0 1px var(--choice); }
.left-out i { background: none; border: 1px dashed var(--input); box-shadow: none; }
.left-out span { color: var(--muted-foreground); text-decoration: line-through; }
