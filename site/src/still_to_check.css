ul { max-height: 19rem; overflow-y: auto }
li { flex-wrap: nowrap; align-items: baseline }
strong { flex: 0 0 7.5rem }
.row { flex: 1; --gap: .35rem }
