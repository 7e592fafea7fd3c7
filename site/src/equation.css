.equation {
  display: flex;
  flex-wrap: wrap;
  align-items: baseline;
  justify-content: space-between;
  gap: 0.3rem;
  padding: 0.65rem 0.8rem;
  background: var(--secondary);
  border-radius: 8px;
}

span { display: flex; flex-direction: column; align-items: center; }
b { font-size: 1rem; font-weight: 600; }
span:last-child b { color: var(--tone); }
small { color: var(--muted-foreground); font-size: 0.75rem; }
