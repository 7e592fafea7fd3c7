.drivers {
  display: grid;
  grid-template-columns: auto 1fr auto;
  gap: 0.25rem 0.6rem;
  margin: 0;
  padding: 0;
  font-size: 0.85rem;
}

li {
  display: grid;
  grid-column: 1 / -1;
  grid-template-columns: subgrid;
  align-items: center;
  margin: 0;
  --bar: var(--evidence);
}

i {
  display: block;
  min-width: 2px;
  height: 0.8rem;
  background: var(--bar);
  border: 1px solid var(--bar);
  border-radius: 3px;
  transition: width 0.3s;
}

.chosen { --bar: var(--choice); }
.negative i { background: none; }
.amount { text-align: right; }
