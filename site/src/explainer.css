section.panel { --tone: var(--projected); border-top: 3px solid var(--tone); outline: none; }
section.measuring { --tone: var(--evidence); }

ol {
  display: grid;
  gap: 0.8rem;
  margin: 0.2rem 0;
  padding: 0;
  list-style: none;
  counter-reset: stage;
}

li {
  position: relative;
  margin: 0;
  min-height: 1.6rem;
  padding: 0.15rem 0 0 2.3rem;
  counter-increment: stage;
}

li::before {
  content: counter(stage);
  position: absolute;
  inset: 0 auto auto 0;
  width: 1.6rem;
  background: var(--evidence);
  border-radius: 50%;
  color: var(--card);
  font-weight: 600;
  line-height: 1.6rem;
  text-align: center;
}

li:nth-child(2)::before { background: var(--projected); }
li:nth-child(3)::before { background: var(--choice); }
