li { flex-wrap: nowrap; align-items: baseline }
li > div { min-width: 0; overflow-wrap: anywhere }
h2, p { margin: 0 }
dd { font-size: clamp(1.2rem, 5vw, 1.8rem) }
small { display: block; white-space: normal }
.row:empty { display: none }
.standing { display: grid; flex: none; justify-items: end; gap: 0.15rem }
.change { font-variant-numeric: tabular-nums; white-space: nowrap }

@media print { button { display: none } }
