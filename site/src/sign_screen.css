meter { flex: none; align-self: center; width: 6rem }
