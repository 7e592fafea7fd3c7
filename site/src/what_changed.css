section { outline: none; }
.bridge { display: grid; gap: 0.85rem; margin: 0; padding: 0; }

li {
  display: grid;
  grid-template-columns: 1fr auto;
  gap: 0.3rem 0.8rem;
  margin: 0;
  --bar: var(--input);
}

b, .amount { font-weight: 600; }
small { display: block; color: var(--muted-foreground); }
button { margin-left: 0.5rem; font-size: 0.8rem; }
.track { grid-column: 1 / -1; }

.track i {
  display: block;
  min-width: 2px;
  height: 0.9rem;
  background: var(--bar);
  border-radius: 3px;
}

.decision { --bar: var(--choice); }
.decision .amount { color: var(--choice); }
.outcome { --bar: var(--projected-mark); }
.outcome .amount { color: var(--projected); }
