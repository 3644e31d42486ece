// Why there's always a product to name: if a line made no product worse than the other did, the
// harder products added the whole of the raw gap, or more. That's because all the products' costs
// then cover the gap, and those of the products that aren't harder come to zero or less.
part of blame_rules

import ../fairness { checked_output_of, own_faults }
import ../ratios { at_most_carries, minus_keeps_order, same_when_scaled }
import ../reversals { looks_worse }

pub proof fn harder_work_or_shortfall(
  pool: Pool,
  products: [Text],
  better: Standing,
  worse: Standing,
) {
  spec all = all_work(pool, products, better, worse)

  require better.has_raw_from(pool, products), worse.has_raw_from(pool, products)
  require looks_worse(better, worse)

  claim harder_work_added_half(all, better, worse) or any work in all { work.shortfall.top > 0 }

  if every work in all { work.shortfall.top <= 0 } {
    // If the other line had more of nothing, a rate of 1 makes no product harder.
    easier_rate = easier_rate_of(all) else Ratio(1, 1)
    gap = better.raw.value().minus(worse.raw.value())
    (cost, harder_cost) =
      (total_cost(all, easier_rate), total_cost(harder_among(all, easier_rate), easier_rate))
    prove every work in all { work.agrees_with(pool, better, worse) }
    costs_cover_the_gap(pool, products, better, worse, easier_rate)
    whole_shares_cancel(
      own_faults(pool, better.line, products),
      better.checked_output,
      own_faults(pool, worse.line, products),
      worse.checked_output,
      easier_rate,
    )
    at_most_carries(gap, surplus_gap(pool, products, better, worse, easier_rate), cost)
    only_harder_work_costs(all, easier_rate)
    zero_adds_nothing(cost, excess_cost(all, easier_rate), harder_cost)
    at_most_carries(gap, cost, harder_cost)
    prove gap.top > 0 and harder_cost.top > 0
    if easier_rate_of(all) is none {
      prove harder_among(all, easier_rate).size == 0
    } else {
      at_most_carries(half_gap(better, worse), gap, harder_cost)
    }
  }
}

proof fn zero_adds_nothing(a: Ratio, zero: Ratio, b: Ratio) {
  require zero.top == 0, a.plus(zero).is_at_most(b)
  claim a.is_at_most(b)

  same_when_scaled(a, zero.bottom, a.plus(zero), 1)
  at_most_carries(a, a.plus(zero), b)
}

// ## All the products' costs cover the gap

// What some of a line's output adds to its raw rate, beyond what it would at the easier rate.
spec fn surplus(faults: Ratio, output: Int, whole: Int, easier_rate: Ratio) -> Ratio {
  require whole > 0

  faults.minus(easier_rate.times(Ratio(output, 1))).per(whole)
}

spec fn surplus_of(pool: Pool, products: [Text], line: Standing, easier_rate: Ratio) -> Ratio {
  surplus(
    own_faults(pool, line.line, products),
    checked_output_of(pool, line.line, products),
    line.checked_output,
    easier_rate,
  )
}

spec fn surplus_at(pool: Pool, product: Text, line: Standing, easier_rate: Ratio) -> Ratio {
  cell = (line.line, product)
  surplus(pool.faults_of(cell), pool.checked_output_of(cell), line.checked_output, easier_rate)
}

// Over all the products, this is the raw gap, whatever the easier rate is.
spec fn surplus_gap(
  pool: Pool,
  products: [Text],
  better: Standing,
  worse: Standing,
  easier_rate: Ratio,
) -> Ratio {
  surplus_of(pool, products, better, easier_rate)
    .minus(surplus_of(pool, products, worse, easier_rate))
}

proof fn whole_shares_cancel(a: Ratio, ours: Int, b: Ratio, theirs: Int, easier_rate: Ratio) {
  require ours > 0, theirs > 0

  spec gap = a.per(ours).minus(b.per(theirs))
  spec surpluses =
    surplus(a, ours, ours, easier_rate).minus(surplus(b, theirs, theirs, easier_rate))
  claim gap.equals(surpluses)

  same_when_scaled(gap, easier_rate.bottom * easier_rate.bottom, surpluses, 1)
}

proof fn costs_cover_the_gap(
  pool: Pool,
  products: [Text],
  better: Standing,
  worse: Standing,
  easier_rate: Ratio,
) {
  spec all = all_work(pool, products, better, worse)

  require every work in all { work.shortfall.top <= 0 }

  claim surplus_gap(pool, products, better, worse, easier_rate)
    .is_at_most(total_cost(all, easier_rate))

  if products.last() is some(last) {
    earlier = products[..products.size - 1]
    before = all_work(pool, earlier, better, worse)
    if work_on(pool, last, better, worse) is some(work) {
      prove all == before + [work]
      costs_cover_the_gap(pool, earlier, better, worse, easier_rate)
      cost_covers_one(pool, last, better, worse, work, easier_rate)
      surpluses_add_up(pool, products, better, easier_rate)
      surpluses_add_up(pool, products, worse, easier_rate)
      prove total_cost(all, easier_rate)
        == total_cost(before, easier_rate).plus(work.cost(easier_rate))
      differences_add_up(
        surplus_of(pool, earlier, better, easier_rate),
        surplus_at(pool, last, better, easier_rate),
        surplus_of(pool, products, better, easier_rate),
        surplus_of(pool, earlier, worse, easier_rate),
        surplus_at(pool, last, worse, easier_rate),
        surplus_of(pool, products, worse, easier_rate),
        total_cost(before, easier_rate),
        work.cost(easier_rate),
      )
    } else {
      unfold work_on(pool, last, better, worse)
      prove all == before
      costs_cover_the_gap(pool, earlier, better, worse, easier_rate)
      prove surplus_of(pool, products, better, easier_rate)
        == surplus_of(pool, earlier, better, easier_rate)
      prove surplus_of(pool, products, worse, easier_rate)
        == surplus_of(pool, earlier, worse, easier_rate)
    }
  }
}

proof fn surpluses_add_up(pool: Pool, products: [Text], line: Standing, easier_rate: Ratio) {
  require products.size > 0

  spec last = products.size - 1
  claim surplus_of(pool, products, line, easier_rate).equals(
    surplus_of(pool, products[..last], line, easier_rate)
      .plus(surplus_at(pool, products[last], line, easier_rate))
  )

  cell = (line.line, products[last])
  surplus_is_a_sum(
    own_faults(pool, line.line, products[..last]),
    checked_output_of(pool, line.line, products[..last]),
    pool.faults_of(cell),
    pool.checked_output_of(cell),
    line.checked_output,
    easier_rate,
  )
}

proof fn surplus_is_a_sum(a: Ratio, m: Int, b: Ratio, n: Int, whole: Int, easier_rate: Ratio) {
  require whole > 0

  spec joined = surplus(a.plus(b), m + n, whole, easier_rate)
  spec sum = surplus(a, m, whole, easier_rate).plus(surplus(b, n, whole, easier_rate))
  claim joined.equals(sum)

  same_when_scaled(joined, whole * easier_rate.bottom, sum, 1)
}

proof fn differences_add_up(
  a: Ratio,
  b: Ratio,
  ours: Ratio,
  c: Ratio,
  d: Ratio,
  theirs: Ratio,
  x: Ratio,
  y: Ratio,
) {
  require ours.equals(a.plus(b)), theirs.equals(c.plus(d))
  require a.minus(c).is_at_most(x), b.minus(d).is_at_most(y)
  claim ours.minus(theirs).is_at_most(x.plus(y))

  minus_keeps_order(ours, a.plus(b), theirs, c.plus(d))
  prove a.plus(b).minus(c.plus(d)) == a.minus(c).plus(b.minus(d))
  ratios.plus_keeps_order(a.minus(c), x, b.minus(d), y)
  at_most_carries(ours.minus(theirs), a.minus(c).plus(b.minus(d)), x.plus(y))
}

proof fn cost_covers_one(
  pool: Pool,
  product: Text,
  better: Standing,
  worse: Standing,
  work: Work,
  easier_rate: Ratio,
) {
  require work_on(pool, product, better, worse) == work, work.shortfall.top <= 0
  claim surplus_at(pool, product, better, easier_rate)
    .minus(surplus_at(pool, product, worse, easier_rate))
    .is_at_most(work.cost(easier_rate))

  unfold work_on(pool, product, better, worse)
  their_rate = pool.cells.get((worse.line, product))?.ratio() else work.rate
  (ours, theirs) = (
    work.better_share.times(work.rate.minus(easier_rate)),
    work.worse_share.times(work.rate.minus(easier_rate)),
  )
  prove work.rate.is_at_most(their_rate)
  surplus_at_a_rate(
    pool.faults_of((better.line, product)),
    work.better_share,
    work.rate,
    easier_rate,
  )
  surplus_at_a_rate(
    pool.faults_of((worse.line, product)),
    work.worse_share,
    their_rate,
    easier_rate,
  )
  lower_rate_adds_less(work.worse_share, work.rate, their_rate, easier_rate)
  at_most_carries(
    theirs,
    work.worse_share.times(their_rate.minus(easier_rate)),
    surplus_at(pool, product, worse, easier_rate),
  )
  minus_keeps_order(
    surplus_at(pool, product, better, easier_rate),
    ours,
    surplus_at(pool, product, worse, easier_rate),
    theirs,
  )
  prove ours.minus(theirs).equals(work.cost(easier_rate))
  at_most_carries(
    surplus_at(pool, product, better, easier_rate)
      .minus(surplus_at(pool, product, worse, easier_rate)),
    ours.minus(theirs),
    work.cost(easier_rate),
  )
}

proof fn surplus_at_a_rate(faults: Ratio, share: Ratio, rate: Ratio, easier_rate: Ratio) {
  require faults.equals(rate.times(Ratio(share.top, 1)))
  claim surplus(faults, share.top, share.bottom, easier_rate)
    .equals(share.times(rate.minus(easier_rate)))
}

proof fn lower_rate_adds_less(share: Ratio, low: Ratio, high: Ratio, easier_rate: Ratio) {
  require share.top >= 0, low.is_at_most(high)
  claim share.times(low.minus(easier_rate)).is_at_most(share.times(high.minus(easier_rate)))

  minus_keeps_order(low, high, easier_rate, easier_rate)
  if share.top > 0 {
    ratios.times_keeps_order(high.minus(easier_rate), low.minus(easier_rate), share)
  }
}

// ## Only the harder products' costs add up to anything

// The work that the other line had more of fails at the easier rate, so this is then zero.
spec fn excess_cost(all: [Work], easier_rate: Ratio) -> Ratio {
  (share, faults) = excess(all, :worse)
  faults.minus(share.times(easier_rate))
}

proof fn only_harder_work_costs(all: [Work], easier_rate: Ratio) {
  claim total_cost(all, easier_rate)
    .plus(excess_cost(all, easier_rate))
    .is_at_most(total_cost(harder_among(all, easier_rate), easier_rate))

  if all.last() is some(last) {
    earlier = all[..all.size - 1]
    (cost, offset, own) =
      (total_cost(earlier, easier_rate), excess_cost(earlier, easier_rate), last.cost(easier_rate))
    (before, harder) =
      (cost.plus(offset), total_cost(harder_among(earlier, easier_rate), easier_rate))
    after = total_cost(all, easier_rate).plus(excess_cost(all, easier_rate))
    only_harder_work_costs(earlier, easier_rate)
    prove total_cost(all, easier_rate) == cost.plus(own)
    if last.is_harder_than(easier_rate) {
      prove harder_among(all, easier_rate) == harder_among(earlier, easier_rate) + [last]
      prove total_cost(harder_among(all, easier_rate), easier_rate) == harder.plus(own)
      prove excess_cost(all, easier_rate) == offset
      prove after == before.plus(own)
      ratios.plus_keeps_order(before, harder, own, own)
    } else {
      prove harder_among(all, easier_rate) == harder_among(earlier, easier_rate)
      if last.better_share.is_below(last.worse_share) {
        (share, faults) = excess(earlier, :worse)
        extra = last.worse_share.minus(last.better_share)
        prove excess(all, :worse) == (share.plus(extra), faults.plus(extra.times(last.rate)))
        prove own == Ratio(-extra.top, extra.bottom).times(last.rate.minus(easier_rate))
        adds_a_cost(offset, share, faults, extra, last.rate, easier_rate)
        prove offset.minus(own) == offset.plus(extra.times(last.rate.minus(easier_rate)))
        excess_cancels(cost, own, offset, excess_cost(all, easier_rate))
      } else {
        prove excess_cost(all, easier_rate) == offset
        prove own.top <= 0
        prove after == before.plus(own)
        ratios.plus_keeps_order(before, before, own, Ratio(0, 1))
      }

      at_most_carries(after, before, harder)
    }
  }
}

proof fn excess_cancels(cost: Ratio, own: Ratio, before: Ratio, after: Ratio) {
  require after.equals(before.minus(own))
  claim cost.plus(own).plus(after).is_at_most(cost.plus(before))

  both = cost.plus(own).plus(before.minus(own))
  ratios.plus_keeps_order(cost.plus(own), cost.plus(own), after, before.minus(own))
  same_when_scaled(both, 1, cost.plus(before), own.bottom * own.bottom)
  at_most_carries(cost.plus(own).plus(after), both, cost.plus(before))
}

pub proof fn adds_a_cost(
  total: Ratio,
  share: Ratio,
  faults: Ratio,
  extra: Ratio,
  rate: Ratio,
  easier_rate: Ratio,
) {
  spec before = faults.minus(share.times(easier_rate))
  spec after = faults.plus(extra.times(rate)).minus(share.plus(extra).times(easier_rate))
  spec cost = extra.times(rate.minus(easier_rate))

  require before.equals(total)

  claim after.equals(total.plus(cost))

  same_when_scaled(after, easier_rate.bottom, before.plus(cost), extra.bottom)
  ratios.plus_keeps_order(before, total, cost, cost)
  ratios.plus_keeps_order(total, before, cost, cost)
  at_most_carries(after, before.plus(cost), total.plus(cost))
  at_most_carries(total.plus(cost), before.plus(cost), after)
}
