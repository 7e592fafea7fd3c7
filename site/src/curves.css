.curves { grid-column: 1 / -1; }
.plot { margin: 0.6rem 1.2rem 2.3rem; }
.plot > svg { display: block; width: 100%; height: 19rem; }
svg { overflow: visible; }

line { stroke: var(--border); }
text { fill: var(--muted-foreground); font-size: 0.75rem; }

.name {
  fill: var(--foreground);
  font-weight: 600;
  stroke: var(--card);
  stroke-width: 4px;
  stroke-linejoin: round;
  paint-order: stroke;
}

circle { fill: var(--evidence); stroke: var(--card); }

path {
  fill: none;
  stroke-width: 1.75px;
  stroke-linejoin: round;
  vector-effect: non-scaling-stroke;
}

.past { stroke: var(--evidence); opacity: 0.55; }
.ahead { stroke: var(--projected-mark); stroke-dasharray: 6 4; opacity: 0.75; }
.highlighted path { stroke-width: 3.5px; opacity: 1; }
