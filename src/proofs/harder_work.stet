// The lemmas for case 2. Most show that costs can be added and compared with the easier rate's
// denominator left until last.
part of blame

import ../ratios { Ratio }

spec fn are_harder(all: [Work], easier_rate: Ratio) -> Bool {
  every work in all { work.is_harder_than(easier_rate) }
}

proof fn keeps_the_harder(loads: [Load], easier_rate: Ratio) {
  claim values_of(loads.filter(load => load.value().is_harder_than(easier_rate)))
    == blame_rules.harder_among(values_of(loads), easier_rate)

  if loads.size > 0 { keeps_the_harder(loads[..loads.size - 1], easier_rate) }
}

proof fn costs_add_up(all: [Work], easier_rate: Ratio) {
  require are_harder(all, easier_rate)

  spec extra = blame_rules.excess(all, :better)
  claim extra.1.minus(extra.0.times(easier_rate)).equals(blame_rules.total_cost(all, easier_rate))

  if all.last() is some(last) {
    earlier = all[..all.size - 1]
    (share, faults) = blame_rules.excess(earlier, :better)
    so_far = blame_rules.total_cost(earlier, easier_rate)
    costs_add_up(earlier, easier_rate)
    blame_rules.adds_a_cost(
      so_far,
      share,
      faults,
      last.extra_share(:better),
      last.rate,
      easier_rate,
    )
  }
}

proof fn compares_alike(a: Ratio, b: Ratio, other: Ratio) {
  require a.equals(b)
  claim a.is_below(other) == b.is_below(other)

  ratios.order_is_transitive(a, b, other)
  ratios.order_is_transitive(b, a, other)
}

spec fn is_scaled_cost(scaled: Ratio, work: Work, easier_rate: Ratio) -> Bool {
  scaled.times(Ratio(1, easier_rate.bottom)) == work.cost(easier_rate)
}

proof fn scaled_costs_keep_order(costs: [Score], all: [Work], easier_rate: Ratio) {
  require costs.size == all.size
  require every at, work in all { is_scaled_cost(costs[at].value(), work, easier_rate) }
  claim every i, a in all, j, b in all {
    costs[i].value().is_below(costs[j].value()) == a.cost(easier_rate).is_below(b.cost(easier_rate))
  }

  prove every i, a in all, j, b in all {
    costs[i].value().is_below(costs[j].value()) == a.cost(easier_rate).is_below(b.cost(easier_rate))
  } by {
    ratios.times_keeps_order(costs[i].value(), costs[j].value(), Ratio(1, easier_rate.bottom))
  }
}

proof fn harder_work_went_badly(
  culprit: Work,
  all: [Work],
  easier_rate: Ratio,
  pool: Pool,
  better: Standing,
  worse: Standing,
) {
  require every work in all { work.agrees_with(pool, better, worse) }
  require blame_rules.easier_rate_of(all) == easier_rate
  require all.has(culprit), culprit.is_harder_than(easier_rate)
  claim went_badly(pool.cells.get((better.line, culprit.product)), none, easier_rate)

  prove easier_rate.top >= 0
  prove culprit.rate.top > 0
}
