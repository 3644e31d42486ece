// Why there's always a product to name: a line's raw rate is the sum of what its products add, so
// if no product added more to it than to the other's, that rate couldn't be the higher one.
part of reversals

import ../fairness { own_faults }
import ../ratios { Ratio }

proof fn some_product_opens_the_gap(
  pool: Pool,
  products: [Text],
  better: Standing,
  worse: Standing,
) {
  require better.has_raw_from(pool, products), worse.has_raw_from(pool, products)
  require looks_worse(better, worse)
  claim any work in all_work(pool, products, better, worse) { work.raw_gap.top > 0 }

  if products.first_where(it => opens_gap(pool, it, better, worse)) is some(product) {
    work = blame_rules.work_on(pool, product, better, worse) else never
    prove work.raw_gap.top > 0 and all_work(pool, products, better, worse).has(work)
  } else {
    no_gap_adds_up(pool, products, better, worse)
  }
}

spec fn opens_gap(pool: Pool, product: Text, better: Standing, worse: Standing) -> Bool {
  pool.faults_of((worse.line, product))
    .per(worse.checked_output)
    .is_below(pool.faults_of((better.line, product)).per(better.checked_output))
}

proof fn no_gap_adds_up(pool: Pool, products: [Text], better: Standing, worse: Standing) {
  require every product in products { not opens_gap(pool, product, better, worse) }
  claim own_faults(pool, better.line, products)
    .per(better.checked_output)
    .is_at_most(own_faults(pool, worse.line, products).per(worse.checked_output))

  if products.last() is some(last) {
    earlier = products[..products.size - 1]
    no_gap_adds_up(pool, earlier, better, worse)
    parts_add_up(
      own_faults(pool, better.line, earlier),
      pool.faults_of((better.line, last)),
      better.checked_output,
      own_faults(pool, worse.line, earlier),
      pool.faults_of((worse.line, last)),
      worse.checked_output,
    )
  }
}

proof fn parts_add_up(a: Ratio, b: Ratio, ours: Int, c: Ratio, d: Ratio, theirs: Int) {
  require ours > 0, theirs > 0
  require a.per(ours).is_at_most(c.per(theirs)), b.per(ours).is_at_most(d.per(theirs))
  claim a.plus(b).per(ours).is_at_most(c.plus(d).per(theirs))

  (low, high) = (a.per(ours).plus(b.per(ours)), c.per(theirs).plus(d.per(theirs)))
  ratios.plus_keeps_order(a.per(ours), c.per(theirs), b.per(ours), d.per(theirs))
  prove a.plus(b).per(ours).equals(low) and c.plus(d).per(theirs).equals(high)
}

// ## Why costs can be compared with their common denominator left out

spec fn is_scaled_cost(scaled: Ratio, work: Work, instead: Ratio) -> Bool {
  scaled.times(Ratio(1, instead.bottom)) == work.cost(instead)
}

proof fn scaled_costs_keep_order(x: Ratio, y: Ratio, a: Work, b: Work, instead: Ratio) {
  require is_scaled_cost(x, a, instead), is_scaled_cost(y, b, instead)
  claim x.is_below(y) == a.cost(instead).is_below(b.cost(instead))

  ratios.times_keeps_order(x, y, Ratio(1, instead.bottom))
}
