.standing { display: grid; flex: none; justify-items: end; gap: 0.15rem }
li { flex-wrap: nowrap }
small { white-space: normal }
