.spelled-line { display: grid; gap: 0.5rem }
.approval { outline: 2px solid var(--primary) }
.approval button { width: 100%; height: 2.8rem; font-size: 1.05rem }
.deposit { margin: 0 }
