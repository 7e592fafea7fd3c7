form {
  display: grid;
  gap: 0.7rem;
  max-width: none;
  padding: 0.9rem;
  border: 1px solid var(--choice);
  border-radius: 8px;
}

label { color: var(--choice); font-weight: 600; }
.actions { display: flex; flex-wrap: wrap; gap: 0.4rem; }
.actions button { flex: 1 1 auto; }
button { background: var(--card); border: 1px solid var(--choice); color: var(--choice); }
