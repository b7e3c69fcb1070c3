.line-field { display: grid; gap: 0.4rem; margin-bottom: 0.4rem }
.lettering { height: 2.8rem; font-size: 1.15rem }
.gauge { display: flex; gap: 2px }
.gauge span { flex: 1; height: 5px; border-radius: 1px; background: var(--border) }
.gauge .used { background: #e0a800 }
.gauge.over .used { background: var(--destructive) }
