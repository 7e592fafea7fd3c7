.choice {
  display: grid;
  gap: 0.7rem;
  padding: 0.9rem;
  background: var(--choice-soft);
  border-radius: 8px;
}

b { color: var(--choice); }
form { display: flex; flex-direction: row; gap: 0.5rem; }
form :global(input) { flex: 1; min-width: 0; }
button { background: var(--card); border: 1px solid var(--choice); color: var(--choice); }
