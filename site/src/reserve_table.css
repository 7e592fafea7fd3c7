section { scroll-margin-top: 4.8rem; }

header {
  display: flex;
  flex-wrap: wrap;
  align-items: center;
  justify-content: space-between;
  gap: 0.5rem;
}

b { font-weight: 600; }
.alert { overflow-wrap: anywhere; }

.reserves :global(tr:has(.total) > *) {
  height: 2.5rem;
  border-top: 1px solid var(--foreground);
  border-bottom: 3px double var(--foreground);
  font-weight: 700;
}

.reserve {
  position: relative;
  min-width: min(14rem, 20vw);
  padding: 0.1rem 0.3rem;
  font-weight: 600;
  isolation: isolate;
}

.reserve i {
  position: absolute;
  inset: 0 0 0 auto;
  z-index: -1;
  background: var(--projected-soft);
  border-radius: 4px;
  transition: width 0.3s;
}

.change { color: var(--choice); }
.unchanged { color: var(--muted-foreground); }

/* A phone has no room for the fourth column, which is only the sum of the two before it. */
@media (max-width: 40rem) {
  .reserves :global(tr > :nth-child(4)) { display: none; }
  .reserves :global(tr > *) { padding-inline: 0.15rem; font-size: 0.8rem; }
  .bases :global(th), .bases :global(th *) { white-space: normal; }
  .change small { display: block; }
}
