h2, label { overflow-wrap: anywhere }
input { text-align: end }
.overtaken { margin-top: .4rem }
