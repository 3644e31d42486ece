.breakdown { width: 70rem }
header { flex-wrap: nowrap; align-items: start }
h2, .note { overflow-wrap: anywhere }
.amended { display: block }
.total { font-weight: 600 }
