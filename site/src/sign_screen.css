meter { flex: none; width: 6rem }
