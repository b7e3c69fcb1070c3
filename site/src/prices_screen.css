.pair { display: grid; grid-template-columns: 1fr 1fr; gap: 1rem; margin-top: auto }
.example { align-self: stretch }
.example > p { margin: 0 }
