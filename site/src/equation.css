.equation {
  display: flex;
  flex-wrap: wrap;
  align-items: baseline;
  gap: 0.3rem;
  padding: 0.65rem 0.8rem;
  background: var(--secondary);
  border-radius: 8px;
}

.answer { display: flex; flex-grow: 1; align-items: baseline; justify-content: end; gap: 0.3rem; }

/* The signs share the spare room. On a line of its own, “=” still stays close to its answer. */
.sign, .equals { flex-grow: 1; text-align: center; }
.equals { max-width: 4rem; }

span { display: flex; flex-direction: column; align-items: center; }
b { font-size: 1rem; font-weight: 600; }
.answer b { color: var(--tone); }
small { color: var(--muted-foreground); font-size: 0.75rem; }
