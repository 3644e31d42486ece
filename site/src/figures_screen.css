.row { --gap: .5rem }
.row button { max-width: 100%; overflow-wrap: anywhere; white-space: normal }
