.player {
  position: sticky;
  top: 0.5rem;
  z-index: 5;
  display: flex;
  flex-wrap: wrap;
  align-items: center;
  gap: 0.3rem 1.5rem;
  padding: 0.55rem 1.25rem 0.55rem 0.7rem;
  background: var(--card);
  border: 1px solid var(--border);
  border-radius: 12px;
  box-shadow: 0 4px 16px #0000000f;
}

.moves { display: flex; gap: 0.4rem; }
.moves .primary, .play { min-width: 5.6rem; }
.progress { display: flex; flex: 1; align-items: center; gap: 0.8rem; white-space: nowrap; }
.progress input { flex: 1; width: 4rem; min-width: 0; }
.progress span { min-width: 5.4rem; }

.tally {
  display: flex;
  align-items: baseline;
  justify-content: end;
  gap: 0.6rem;
  min-width: 15rem;
}

.tally strong { font: 600 1.6rem var(--font-heading); color: var(--projected); }

/* On a phone the buttons stay under the thumb. */
@media (max-width: 50rem) {
  .player {
    position: fixed;
    inset: auto 0 0;
    gap: 0.3rem 1rem;
    padding: 0.4rem 0.8rem 0.6rem;
    border-radius: 0;
  }

  .moves { order: 1; width: 100%; }
  .moves button { flex: 1; min-width: 0; padding-inline: 0.3rem; }
  .progress { flex-direction: column-reverse; align-items: stretch; gap: 0; }
  .progress input { flex: none; width: 100%; }
  .tally { flex-direction: column; align-items: end; gap: 0; min-width: 8rem; }
  .tally strong { font-size: 1.3rem; }
}

@media print {
  .player { display: none; }
}
