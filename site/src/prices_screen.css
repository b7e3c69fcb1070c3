.pair { display: grid; grid-template-columns: 1fr 1fr; gap: 1rem }
.example { align-self: stretch; align-content: space-between }
.example > p { margin: 0 }
