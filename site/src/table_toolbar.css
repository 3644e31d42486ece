.toolbar { --gap: .5rem }
.toolbar > input { width: 18rem }

@media (width <= 40rem) {
  .toolbar > input { width: 100% }
}
