li { flex-wrap: nowrap; align-items: baseline }
li > div { min-width: 0; overflow-wrap: anywhere }
p { margin: 0 }
.amount { font-variant-numeric: tabular-nums; white-space: nowrap }
.total { font-size: 1.3rem; font-weight: 700 }
.unbroken { display: inline-block; max-width: 100% }
