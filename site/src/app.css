main {
  display: flex;
  flex-direction: column;
  gap: 1rem;
  max-width: 92rem;
  margin: 0 auto;
  padding: 1.3rem 1.5rem 3rem;
  outline: none;
}

header {
  display: flex;
  flex-wrap: wrap;
  align-items: center;
  justify-content: space-between;
  gap: 0.7rem 2rem;
}

header .row > button { background: var(--card); border: 1px solid var(--input); }
h1 { font-size: clamp(1.55rem, 4vw, 2.1rem); line-height: 1.15; }

.workspace {
  display: grid;
  grid-template-columns: minmax(0, 1fr) clamp(24rem, 31vw, 28rem);
  gap: 1rem;
}

@media print, (max-width: 68rem) {
  .workspace { display: flex; flex-direction: column; }
}

@media screen and (max-width: 50rem) {
  main { padding: 1rem 0.6rem 8rem; }
}
