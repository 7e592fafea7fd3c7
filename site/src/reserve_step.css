#answer { color: var(--projected); font-size: 1.9rem; }
#difference { color: var(--choice); font-weight: 600; }
