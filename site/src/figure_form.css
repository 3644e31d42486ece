h2, label { overflow-wrap: anywhere }
label { display: grid; grid-template-columns: minmax(0, 1fr) 8rem; gap: .75rem; align-items: center }
input { text-align: end }
.overtaken { margin-top: .4rem }
