// Finds the product that's to blame for a reversal.
part proofs/harder_work

import ./blame_rules { Work, all_work, went_badly }
import ./counts { Pool }
import ./fairness { Standing }
import ./fractions { Fraction, Score }
import ./ratios
import ./reversals { looks_worse }

// How one product figures in a pair's work. A share is the part of a line's checked output that was
// this product. `rate` is the better line's own, since only its own faults can make it look bad, or
// the other's if it wasn't checked there. `shortfall` is how much lower the better line's raw rate
// would be if it had made the product as well as the other did, or zero unless both have made it.
pub data Load {
  product: Text,
  better_share: Fraction,
  worse_share: Fraction,
  rate: Fraction,
  shortfall: Score,
}

pub spec fn Load.value(self) -> Work {
  Work {
    product: @product,
    better_share: @better_share.value(),
    worse_share: @worse_share.value(),
    rate: @rate.value(),
    shortfall: @shortfall.value(),
  }
}

spec fn values_of(loads: [Load]) -> [Work] { loads.map(load => load.value()) }

// `easier_rate` is the fault rate of the work that the other line had in place of the culprit. It's
// none if harder work doesn't explain the reversal, as when two lines had the same mix and are good
// at different things.
pub data Cause { culprit: Load, easier_rate: Fraction? }

// There's always a product to name, so the panic here can't be reached.
pub fn cause(pool: Pool, products: [Text], better: Standing, worse: Standing) -> Cause {
  spec all = all_work(pool, products, better, worse)
  proved require better.has_raw_from(pool, products), worse.has_raw_from(pool, products)
  proved require looks_worse(better, worse)
  claim all.has(result.culprit.value())
  claim result.culprit.value().is_to_blame(result.easier_rate?.value(), all, better, worse)
  claim went_badly(
    pool.cells.get((better.line, result.culprit.product)),
    pool.cells.get((worse.line, result.culprit.product)),
    result.easier_rate?.value(),
  )

  loads = loads_of(pool, products, better, worse)
  prove every work in all { work.agrees_with(pool, better, worse) }

  if not is_own_doing(loads, better, worse) and harder_work(loads, better, worse) is some(found) {
    return found
  }

  proof blame_rules.harder_work_or_shortfall(pool, products, better, worse)
  culprit = worst_made(loads) else panic("some product was made worse")
  Cause { culprit, easier_rate: none }
}

fn loads_of(pool: Pool, products: [Text], better: Standing, worse: Standing) -> List<Load> {
  claim values_of(result) == all_work(pool, products, better, worse)

  var loads = List<Load>()
  for at, product in products {
    invariant values_of(loads) == all_work(pool, products[..at], better, worse)

    if load_of(pool, product, better, worse) is some(load) { loads.push(load) }
  }

  loads
}

fn load_of(pool: Pool, product: Text, better: Standing, worse: Standing) -> Load? {
  claim result?.value() == blame_rules.work_on(pool, product, better, worse)

  (ours, theirs) = (pool.checked(better.line, product), pool.checked(worse.line, product))
  checked = ours else try theirs
  rate = checked.count.rate()
  better_share = Fraction(ours?.output else 0, better.checked_output)
  Load {
    product,
    better_share,
    worse_share: Fraction(theirs?.output else 0, worse.checked_output),
    rate,
    shortfall: better_share.times(rate.minus((theirs else checked).count.rate())),
  }
}

// Whether over half of the raw gap comes from making products worse than the other line does.
fn is_own_doing(loads: [Load], better: Standing, worse: Standing) -> Bool {
  spec all = values_of(loads)
  claim result == blame_rules.is_own_doing(all, better, worse)

  var total = Fraction(0, 1)
  for at, load in loads {
    invariant total.value() == blame_rules.total_shortfall(all[..at])

    total = total.plus(load.shortfall)
  }

  half_gap(better, worse).is_below(total)
}

fn half_gap(better: Standing, worse: Standing) -> Fraction {
  claim result.value() == blame_rules.half_gap(better, worse)

  better.raw.minus(worse.raw).times(Fraction(1, 2))
}

// If the harder products together added at least half of the raw gap, this finds the one whose
// larger share cost the most faults. Two mixes are seldom just the same, so there's nearly always a
// little harder work, which mustn't be taken for the reason. Going by difficulty alone would blame
// a product that both lines had alike, and going by share alone would blame an easy one.
fn harder_work(loads: [Load], better: Standing, worse: Standing) -> Cause? {
  spec all = values_of(loads)
  proved require looks_worse(better, worse)
  claim (result is not none) == blame_rules.harder_work_added_half(all, better, worse)
  claim if result is some(found) {
    all.has(found.culprit.value())
      and found.culprit.value().is_costliest_harder_work(all)
      and found.easier_rate?.value() == blame_rules.easier_rate_of(all)
  }

  easier_rate = try easier_rate_of(loads)
  harder = loads.filter(
    load => load.worse_share.is_below(load.better_share) and easier_rate.is_below(load.rate)
  )
  proof keeps_the_harder(loads, easier_rate.value())
  prove values_of(harder) == blame_rules.harder_among(all, easier_rate.value())
  (total, half) = (total_cost(harder, easier_rate), half_gap(better, worse))
  spec exact = blame_rules.total_cost(values_of(harder), easier_rate.value())
  prove total.value().is_below(half.value()) == exact.is_below(half.value()) by {
    ratios.order_is_transitive(total.value(), exact, half.value())
    ratios.order_is_transitive(exact, total.value(), half.value())
  }

  if total.is_below(half) { return none }
  prove harder.size > 0

  costs = harder.map(load => scaled_cost(load, easier_rate))
  prove every at, load in harder {
    is_scaled_cost(costs[at].value(), load.value(), easier_rate.value()) and costs[at].sign() > 0
  }

  prove every i, a in harder, j, b in harder {
    costs[i].value().is_below(costs[j].value())
      == a.value().cost(easier_rate.value()).is_below(b.value().cost(easier_rate.value()))
  } by {
    scaled_costs_keep_order(
      costs[i].value(),
      costs[j].value(),
      a.value(),
      b.value(),
      easier_rate.value(),
    )
  }

  Cause { culprit: harder[try fractions.find_greatest(costs)], easier_rate }
}

// The easier rate has digits from every product, so it's only multiplied in once, at the end.
fn total_cost(loads: [Load], easier_rate: Fraction) -> Fraction {
  spec all = values_of(loads)
  claim result.value().equals(blame_rules.total_cost(all, easier_rate.value()))

  var share = Fraction(0, 1), faults = Fraction(0, 1)
  for at, load in loads {
    spec so_far = blame_rules.total_cost(all[..at], easier_rate.value())

    invariant faults.value().minus(share.value().times(easier_rate.value())).equals(so_far)

    extra = load.better_share.minus(load.worse_share)
    prove all[..at + 1].last() == load.value()
    proof blame_rules.adds_a_cost(
      so_far,
      share.value(),
      faults.value(),
      extra.value(),
      load.rate.value(),
      easier_rate.value(),
    )
    share = share.plus(extra)
    faults = faults.plus(extra.times(load.rate))
  }

  faults.minus(share.times(easier_rate))
}

// A product's cost, times the easier rate's denominator. That has digits from every product, so if
// the costs kept it, comparing each two would take two long multiplications.
fn scaled_cost(load: Load, easier_rate: Fraction) -> Score {
  spec work = load.value()
  claim is_scaled_cost(result.value(), work, easier_rate.value())
  claim if work.worse_share.is_below(work.better_share) {
    (result.sign() > 0) == work.is_harder_than(easier_rate.value())
  }

  load.better_share.minus(load.worse_share).times(load.rate.scaled_minus(easier_rate))
}

// The fault rate of the work that the worse line had more of, or none if their mixes are the same.
fn easier_rate_of(loads: [Load]) -> Fraction? {
  claim result?.value() == blame_rules.easier_rate_of(values_of(loads))

  var share = Fraction(0, 1), faults = Fraction(0, 1)
  for at, load in loads {
    invariant (share.value(), faults.value()) == blame_rules.excess(values_of(loads)[..at])

    extra = load.worse_share.minus(load.better_share)
    prove extra.is_positive() == load.value().better_share.is_below(load.value().worse_share)
    prove values_of(loads)[..at + 1].last() == load.value()
    if not extra.is_positive() { continue }
    share = share.plus(extra)
    faults = faults.plus(extra.times(load.rate))
  }

  faults.over(share)
}

// Finds the product where doing worse than the other line added most to the raw rate. Its caller
// has to prove that there is one.
fn worst_made(loads: [Load]) -> Load? {
  spec all = values_of(loads)
  proved require any work in all { work.shortfall.top > 0 }
  claim result is some(load) and all.has(load.value()) and load.value().has_greatest_shortfall(all)

  loads[try fractions.find_greatest(loads.map(load => load.shortfall))]
}
