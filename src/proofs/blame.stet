// Why there's always a product to name: if a line made no product worse than the other did, the
// harder products added the whole of the raw gap, or more. That's because all the products' costs
// then cover the gap, and those of the products that aren't harder come to zero or less.
part of blame

import ../blame_rules { excess, harder_among }
import ../fairness { checked_output_of, own_faults }
import ../ratios { Ratio, at_most_carries, minus_keeps_order, same_when_scaled }

proof fn harder_work_or_shortfall(pool: Pool, products: [Text], better: Standing, worse: Standing) {
  spec all = all_work(pool, products, better, worse)

  require better.has_raw_from(pool, products), worse.has_raw_from(pool, products)
  require looks_worse(better, worse)

  claim blame_rules.harder_work_added_half(all, better, worse)
    or any work in all { work.shortfall.top > 0 }

  if every work in all { work.shortfall.top <= 0 } {
    // If the other line had more of nothing, a rate of 1 makes no product harder.
    instead = rate_instead(all) else Ratio(1, 1)
    gap = better.raw.value().minus(worse.raw.value())
    (cost, harder_cost) = (cost_of(all, instead), cost_of(harder_among(all, instead), instead))
    prove every work in all { work.agrees_with(pool, better, worse) }
    costs_cover_the_gap(pool, products, better, worse, instead)
    whole_shares_cancel(
      own_faults(pool, better.line, products),
      better.checked_output,
      own_faults(pool, worse.line, products),
      worse.checked_output,
      instead,
    )
    at_most_carries(gap, surplus_gap(pool, products, better, worse, instead), cost)
    only_harder_work_costs(all, instead)
    prove displaced_cost(all, instead).top == 0
    prove cost.is_at_most(harder_cost)
    at_most_carries(gap, cost, harder_cost)
    prove gap.top > 0 and harder_cost.top > 0
    if rate_instead(all) is none {
      prove harder_among(all, instead).size == 0
    } else {
      at_most_carries(blame_rules.half_gap(better, worse), gap, harder_cost)
    }
  }
}

spec fn cost_of(works: [Work], instead: Ratio) -> Ratio { blame_rules.total_cost(works, instead) }

// ## All the products' costs cover the gap

// What some of a line's output adds to its raw rate, beyond what it would at the rate `instead`.
spec fn surplus(faults: Ratio, output: Int, whole: Int, instead: Ratio) -> Ratio {
  require whole > 0

  faults.minus(instead.times(Ratio(output, 1))).per(whole)
}

spec fn surplus_of(pool: Pool, products: [Text], line: Standing, instead: Ratio) -> Ratio {
  surplus(
    own_faults(pool, line.line, products),
    checked_output_of(pool, line.line, products),
    line.checked_output,
    instead,
  )
}

spec fn surplus_at(pool: Pool, product: Text, line: Standing, instead: Ratio) -> Ratio {
  cell = (line.line, product)
  surplus(pool.faults_of(cell), pool.checked_output_of(cell), line.checked_output, instead)
}

// Over all the products, this is the raw gap, whatever `instead` is.
spec fn surplus_gap(
  pool: Pool,
  products: [Text],
  better: Standing,
  worse: Standing,
  instead: Ratio,
) -> Ratio {
  surplus_of(pool, products, better, instead).minus(surplus_of(pool, products, worse, instead))
}

proof fn whole_shares_cancel(a: Ratio, ours: Int, b: Ratio, theirs: Int, instead: Ratio) {
  require ours > 0, theirs > 0

  spec gap = a.per(ours).minus(b.per(theirs))
  spec surpluses = surplus(a, ours, ours, instead).minus(surplus(b, theirs, theirs, instead))
  claim gap.equals(surpluses)

  same_when_scaled(gap, instead.bottom * instead.bottom, surpluses, 1)
}

proof fn costs_cover_the_gap(
  pool: Pool,
  products: [Text],
  better: Standing,
  worse: Standing,
  instead: Ratio,
) {
  spec all = all_work(pool, products, better, worse)

  require every work in all { work.shortfall.top <= 0 }

  claim surplus_gap(pool, products, better, worse, instead).is_at_most(cost_of(all, instead))

  if products.last() is some(last) {
    earlier = products[..products.size - 1]
    before = all_work(pool, earlier, better, worse)
    if blame_rules.work_on(pool, last, better, worse) is some(work) {
      prove all == before + [work]
      costs_cover_the_gap(pool, earlier, better, worse, instead)
      cost_covers_one(pool, last, better, worse, work, instead)
      surpluses_add_up(pool, products, better, instead)
      surpluses_add_up(pool, products, worse, instead)
      prove cost_of(all, instead) == cost_of(before, instead).plus(work.cost(instead))
      differences_add_up(
        surplus_of(pool, earlier, better, instead),
        surplus_at(pool, last, better, instead),
        surplus_of(pool, products, better, instead),
        surplus_of(pool, earlier, worse, instead),
        surplus_at(pool, last, worse, instead),
        surplus_of(pool, products, worse, instead),
        cost_of(before, instead),
        work.cost(instead),
      )
    } else {
      unfold blame_rules.work_on(pool, last, better, worse)
      prove all == before
      costs_cover_the_gap(pool, earlier, better, worse, instead)
      prove surplus_of(pool, products, better, instead)
        == surplus_of(pool, earlier, better, instead)
      prove surplus_of(pool, products, worse, instead) == surplus_of(pool, earlier, worse, instead)
    }
  }
}

proof fn surpluses_add_up(pool: Pool, products: [Text], line: Standing, instead: Ratio) {
  require products.size > 0

  spec last = products.size - 1
  claim surplus_of(pool, products, line, instead).equals(
    surplus_of(pool, products[..last], line, instead)
      .plus(surplus_at(pool, products[last], line, instead))
  )

  cell = (line.line, products[last])
  surplus_is_a_sum(
    own_faults(pool, line.line, products[..last]),
    checked_output_of(pool, line.line, products[..last]),
    pool.faults_of(cell),
    pool.checked_output_of(cell),
    line.checked_output,
    instead,
  )
}

proof fn surplus_is_a_sum(a: Ratio, m: Int, b: Ratio, n: Int, whole: Int, instead: Ratio) {
  require whole > 0

  spec joined = surplus(a.plus(b), m + n, whole, instead)
  spec sum = surplus(a, m, whole, instead).plus(surplus(b, n, whole, instead))
  claim joined.equals(sum)

  same_when_scaled(joined, whole * instead.bottom, sum, 1)
}

proof fn differences_add_up(
  a: Ratio,
  b: Ratio,
  ours: Ratio,
  c: Ratio,
  d: Ratio,
  theirs: Ratio,
  x: Ratio,
  y: Ratio,
) {
  require ours.equals(a.plus(b)), theirs.equals(c.plus(d))
  require a.minus(c).is_at_most(x), b.minus(d).is_at_most(y)
  claim ours.minus(theirs).is_at_most(x.plus(y))

  minus_keeps_order(ours, a.plus(b), theirs, c.plus(d))
  prove a.plus(b).minus(c.plus(d)) == a.minus(c).plus(b.minus(d))
  ratios.plus_keeps_order(a.minus(c), x, b.minus(d), y)
  at_most_carries(ours.minus(theirs), a.minus(c).plus(b.minus(d)), x.plus(y))
}

proof fn cost_covers_one(
  pool: Pool,
  product: Text,
  better: Standing,
  worse: Standing,
  work: Work,
  instead: Ratio,
) {
  require blame_rules.work_on(pool, product, better, worse) == work, work.shortfall.top <= 0
  claim surplus_at(pool, product, better, instead)
    .minus(surplus_at(pool, product, worse, instead))
    .is_at_most(work.cost(instead))

  unfold blame_rules.work_on(pool, product, better, worse)
  their_rate = pool.cells.get((worse.line, product))?.ratio() else work.rate
  (ours, theirs) = (
    work.better_share.times(work.rate.minus(instead)),
    work.worse_share.times(work.rate.minus(instead)),
  )
  prove work.rate.is_at_most(their_rate)
  surplus_at_a_rate(pool.faults_of((better.line, product)), work.better_share, work.rate, instead)
  surplus_at_a_rate(pool.faults_of((worse.line, product)), work.worse_share, their_rate, instead)
  lower_rate_adds_less(work.worse_share, work.rate, their_rate, instead)
  at_most_carries(
    theirs,
    work.worse_share.times(their_rate.minus(instead)),
    surplus_at(pool, product, worse, instead),
  )
  minus_keeps_order(
    surplus_at(pool, product, better, instead),
    ours,
    surplus_at(pool, product, worse, instead),
    theirs,
  )
  prove ours.minus(theirs).equals(work.cost(instead))
  at_most_carries(
    surplus_at(pool, product, better, instead).minus(surplus_at(pool, product, worse, instead)),
    ours.minus(theirs),
    work.cost(instead),
  )
}

proof fn surplus_at_a_rate(faults: Ratio, share: Ratio, rate: Ratio, instead: Ratio) {
  require faults.equals(rate.times(Ratio(share.top, 1)))
  claim surplus(faults, share.top, share.bottom, instead).equals(share.times(rate.minus(instead)))
}

proof fn lower_rate_adds_less(share: Ratio, low: Ratio, high: Ratio, instead: Ratio) {
  require share.top >= 0, low.is_at_most(high)
  claim share.times(low.minus(instead)).is_at_most(share.times(high.minus(instead)))

  minus_keeps_order(low, high, instead, instead)
  if share.top > 0 {
    ratios.times_keeps_order(high.minus(instead), low.minus(instead), share)
  }
}

// ## Only the harder products' costs add up to anything

// The work that the other line had more of fails at the rate `instead`, so this is then zero.
spec fn displaced_cost(all: [Work], instead: Ratio) -> Ratio {
  (share, faults) = excess(all)
  faults.minus(share.times(instead))
}

proof fn only_harder_work_costs(all: [Work], instead: Ratio) {
  claim cost_of(all, instead)
    .plus(displaced_cost(all, instead))
    .is_at_most(cost_of(harder_among(all, instead), instead))

  if all.last() is some(last) {
    earlier = all[..all.size - 1]
    (cost, displaced, own) =
      (cost_of(earlier, instead), displaced_cost(earlier, instead), last.cost(instead))
    (before, harder) = (cost.plus(displaced), cost_of(harder_among(earlier, instead), instead))
    after = cost_of(all, instead).plus(displaced_cost(all, instead))
    only_harder_work_costs(earlier, instead)
    prove cost_of(all, instead) == cost.plus(own)
    if last.is_harder_than(instead) {
      prove harder_among(all, instead) == harder_among(earlier, instead) + [last]
      prove cost_of(harder_among(all, instead), instead) == harder.plus(own)
      prove displaced_cost(all, instead) == displaced
      prove after == before.plus(own)
      ratios.plus_keeps_order(before, harder, own, own)
    } else {
      prove harder_among(all, instead) == harder_among(earlier, instead)
      if last.better_share.is_below(last.worse_share) {
        (share, faults) = excess(earlier)
        extra = last.worse_share.minus(last.better_share)
        prove excess(all) == (share.plus(extra), faults.plus(extra.times(last.rate)))
        prove own == Ratio(-extra.top, extra.bottom).times(last.rate.minus(instead))
        adds_a_cost(displaced, share, faults, extra, last.rate, instead)
        prove displaced.minus(own) == displaced.plus(extra.times(last.rate.minus(instead)))
        displacing_cancels(cost, own, displaced, displaced_cost(all, instead))
      } else {
        prove displaced_cost(all, instead) == displaced
        prove own.top <= 0
        prove after == before.plus(own)
        ratios.plus_keeps_order(before, before, own, Ratio(0, 1))
      }

      at_most_carries(after, before, harder)
    }
  }
}

proof fn displacing_cancels(cost: Ratio, own: Ratio, before: Ratio, after: Ratio) {
  require after.equals(before.minus(own))
  claim cost.plus(own).plus(after).is_at_most(cost.plus(before))

  both = cost.plus(own).plus(before.minus(own))
  ratios.plus_keeps_order(cost.plus(own), cost.plus(own), after, before.minus(own))
  same_when_scaled(both, 1, cost.plus(before), own.bottom * own.bottom)
  at_most_carries(cost.plus(own).plus(after), both, cost.plus(before))
}
