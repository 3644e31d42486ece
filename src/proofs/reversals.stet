// Why there's always a product to name: a line's total is the sum of its products, so if no product
// added more to its raw rate than to the other's, that rate couldn't be the higher one.
part of reversals

import ../counts { Measure }
import ../ratios { Ratio }

proof fn some_product_opens_the_gap(
  pool: Pool,
  products: [Text],
  better: Standing,
  worse: Standing,
) {
  require pool.has_only(products), better.has_total_from(pool), worse.has_total_from(pool)
  require looks_worse(better.count, worse.count)
  claim any work in all_work(pool, products, better, worse) { work.raw_gap.top > 0 }

  if products.first_where(it => opens_gap(pool, it, better, worse)) is some(product) {
    work = blame_rules.work_on(pool, product, better, worse) else never
    prove work.raw_gap.top > 0 and all_work(pool, products, better, worse).has(work)
  } else {
    no_gap_adds_up(pool, products, better, worse)
    has_all_faults(pool, products, better)
    has_all_faults(pool, products, worse)
  }
}

spec fn faults_of(pool: Pool, line: Text, product: Text) -> Int {
  Measure.faulty.of(pool.cells.get((line, product)))
}

spec fn faults_among(pool: Pool, line: Text, products: [Text]) -> Int {
  pool.cells.entry_list()
    .sum(it => if it.key.0 == line and products.has(it.key.1) { it.value.faulty } else { 0 })
}

spec fn opens_gap(pool: Pool, product: Text, better: Standing, worse: Standing) -> Bool {
  faults_of(pool, better.line, product) * worse.count.examined
    > faults_of(pool, worse.line, product) * better.count.examined
}

proof fn no_gap_adds_up(pool: Pool, products: [Text], better: Standing, worse: Standing) {
  require every product in products { not opens_gap(pool, product, better, worse) }
  claim faults_among(pool, better.line, products) * worse.count.examined
    <= faults_among(pool, worse.line, products) * better.count.examined

  if products.size > 0 {
    no_gap_adds_up(pool, products[1..], better, worse)
    first_adds_its_faults(pool, better.line, products)
    first_adds_its_faults(pool, worse.line, products)  // That's at least as large a share.
  }
}

proof fn first_adds_its_faults(pool: Pool, line: Text, products: [Text]) {
  require products.size > 0

  spec added = if products[1..].has(products[0]) { 0 } else { faults_of(pool, line, products[0]) }
  claim faults_among(pool, line, products) == faults_among(pool, line, products[1..]) + added
}

proof fn has_all_faults(pool: Pool, products: [Text], standing: Standing) {
  require pool.has_only(products), standing.has_total_from(pool)
  claim faults_among(pool, standing.line, products) == standing.count.faulty
}

// ## Why costs can be compared with their common denominator left out

spec fn is_scaled_cost(scaled: Ratio, work: Work, instead: Ratio) -> Bool {
  scaled.times(Ratio(1, instead.bottom)) == work.cost(instead)
}

proof fn scaled_costs_keep_order(x: Ratio, y: Ratio, a: Work, b: Work, instead: Ratio) {
  require is_scaled_cost(x, a, instead), is_scaled_cost(y, b, instead)
  claim x.is_below(y) == a.cost(instead).is_below(b.cost(instead))

  ratios.times_keeps_order(x, y, Ratio(1, instead.bottom))
}
