.record-line { display: grid; grid-template-columns: minmax(0, 1fr) 5.5rem; gap: 0.75rem }
