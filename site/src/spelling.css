/* The tiles are inline text, so that the browser orders them just as it does the drawing's letters.
   A flex, a grid or an inline block would run Arabic from left to right.
   A monospaced font tells 0 from O, and 1 from I. */
.spelling:has(.tile) {
  margin: -0.2rem -1px;
  font: 600 1.2rem / 2.5rem ui-monospace, Menlo, Consolas, "DejaVu Sans Mono", monospace;
  word-spacing: calc(0.9rem - 2px - 1ch);
  overflow-wrap: anywhere;

  /* Each letter stands alone, and isn't joined to the next tile's. */
  font-feature-settings: "init" 0, "medi" 0, "fina" 0, "rlig" 0, "liga" 0, "calt" 0;
}

.tile {
  margin-inline: 1px;
  padding: 0.29rem calc((1.55rem - 1ch) / 2 - 1px);
  border: 1px solid var(--border);
  border-radius: 4px;
  color: var(--muted-foreground);
}

.fresh .tile { border-color: #c79500; background: #fde68a; color: #1f1a14; print-color-adjust: exact }

.gaps { margin: 0; overflow-wrap: anywhere }
