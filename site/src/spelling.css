.spelling { display: flex; flex-wrap: wrap; gap: 0.4rem 0.9rem }
.word { display: flex; flex-wrap: wrap; gap: 2px }

/* A monospaced font tells 0 from O, and 1 from I. */
.tile {
  display: grid;
  place-items: center;
  min-width: 1.55rem;
  height: 2.1rem;
  border: 1px solid var(--border);
  border-radius: 4px;
  color: var(--muted-foreground);
  font: 600 1.2rem ui-monospace, Menlo, Consolas, "DejaVu Sans Mono", monospace;
}

.fresh .tile { border-color: #c79500; background: #fde68a; color: #1f1a14; print-color-adjust: exact }
