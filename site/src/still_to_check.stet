// What nobody has checked yet in a week. Each gap keeps a product out of that week's fair rates.
import ../../share/calendar { Week }
import ../../src/catalog { Entry }
import ../../src/still_to_check

pub view StillToCheck(week: Week, on.pick: (Entry, Entry)) {
  live latest = Server.still_to_check.gaps(week)

  gaps = @latest else return

  <section id="gaps">
    <h2>"Still to check"</h2>
    <p class="muted">
      if gaps.is_empty() {
        "Nothing. Every product has been checked on every line, or wasn't made there."
      } else {
        "A product only counts in the fair rates once it's been checked on every compared line."
      }
    </p>
    <ul class="list">
      for gap in gaps key gap.line.id {
        <li>
          <strong>{gap.line.name}</strong>
          <div class="row">
            for it in gap.products key it.product.id {
              product = it.product
              made = it.figure.map(figure => " ({figure.with_commas()} made)") else ""
              <button
                class="small"
                aria-label="Check {product.name} on {gap.line.name}{made}"
                on.click={on.pick((gap.line, product))}
              >
                "{product.name}{made}"
              </button>
            }
          </div>
        </li>
      }
    </ul>
  </section>
}
