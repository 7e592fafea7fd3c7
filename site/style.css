@import "stet/look";

@palette { color: #0f6b66; gray: warm }

/* Color has one meaning throughout: teal is evidence from the past, and amber is a projection. */
:root {
  --font-heading: "Iowan Old Style", "Palatino Linotype", Palatino, Georgia, "Liberation Serif", serif;
  --paper: light-dark(#f7f4ed, #171614);
  --evidence: light-dark(#0f6b66, #6fd0c6);
  --evidence-soft: light-dark(#c9e9e3, #1b4743);
  --evidence-faint: light-dark(#e9f5f2, #1c2d2a);
  --projected: light-dark(#8f4a00, #f3b867);
  --projected-mark: light-dark(#d9822b, #e09a45);
  --projected-soft: light-dark(#fdf0da, #382a15);
  --choice: light-dark(#7438a8, #cfa8f5);
  --choice-soft: light-dark(#f1e7fa, #352547);
}

html, body { background: var(--paper); font-variant-numeric: tabular-nums; }
h1, h2 { font-family: var(--font-heading); font-weight: 600; letter-spacing: -0.01em; }
h2 { font-size: 1.4rem; line-height: 1.2; }
h3 { font: 600 0.95rem var(--font-sans); }
h1, h2, h3, p { margin: 0; }

.panel {
  display: flex;
  flex-direction: column;
  gap: 0.85rem;
  min-width: 0;
  padding: 1.15rem 1.25rem;
  background: var(--card);
  border: 1px solid var(--border);
  border-radius: 12px;
}

.note { color: var(--muted-foreground); font-size: 0.82rem; }

.panel .eyebrow {
  margin-bottom: 0.2rem;
  color: var(--tone);
  font-size: 0.72rem;
  font-weight: 600;
  letter-spacing: 0.06em;
  text-transform: uppercase;
}

/* A compact data table, which sits flush inside a panel. */
.figures { border: 0; background: none; font-size: 0.85rem; }
.figures tr { --row-background: var(--card); }
.figures tr > * { height: 2rem; padding: 0.15rem 0.4rem; }
.figures tr > th { background: var(--card); font-size: 0.78rem; }
.figures tr > :first-child { padding-left: 0.15rem; }
.figures tr > :last-child { padding-right: 0; }

@media (max-width: 40rem) {
  .panel { padding: 1rem 0.8rem; }
}

@media (max-width: 50rem) {
  .toasts { --toasts-inset: auto 1rem 7.5rem auto; }
}

@media (prefers-reduced-motion: reduce) {
  * { animation: none !important; transition: none !important; }
}

@media screen {
  .print-only { display: none !important; }
}

@media print {
  @page { size: landscape; margin: 12mm; }
  html, body { background: none; print-color-adjust: exact; }
  .screen-only { display: none !important; }
  .panel { break-inside: avoid; }
}
