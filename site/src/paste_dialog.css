.paste { width: min(50rem, 100vw - 1rem); max-width: none; }
form { display: grid; grid-template-columns: minmax(0, 1fr); gap: 0.85rem; max-width: none; }

textarea {
  field-sizing: fixed;
  width: 100%;
  height: 8.5rem;
  font: 0.85rem/1.5 ui-monospace, "Liberation Mono", monospace;
  tab-size: 12;
}

.row { --gap: 0.4rem 1.4rem; }
.preview { max-height: 11.5rem; }
.preview :global(.apart) { border-right: 3px double var(--input); }
.premium { color: var(--choice); }
p { overflow-wrap: anywhere; }

#fates { margin: 0; font-size: 0.9rem; overflow-wrap: anywhere; }
#fates li { margin: 0; }
