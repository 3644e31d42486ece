li { flex-wrap: nowrap; align-items: baseline }
strong { flex: 0 0 7.5rem }
.row { flex: 1; --gap: .35rem }
button { max-width: 100%; height: auto; white-space: normal }

/* On a Monday everything is still to check, which mustn't push the tallies out of reach. */
ul { max-height: 19rem; overflow-y: auto }
