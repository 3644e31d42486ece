form { container-type: inline-size }
.fields { display: grid; grid-template-columns: repeat(2, minmax(0, 1fr)); gap: 1rem }

@container (width > 40rem) {
  .fields { grid-template-columns: repeat(4, minmax(0, 1fr)) }
}
