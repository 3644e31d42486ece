// Finds the product that's to blame for a reversal, by the three cases in NOTES.md. A function's
// claim names the spec function that checks it, which is under the same heading in
// blame_rules.stet.
part proofs/harder_work

import ./blame_rules { Work, all_work, went_badly }
import ./counts { Pool }
import ./fairness { Standing }
import ./fractions { Fraction, Score }
import ./reversals { PairedLine, looks_worse }

// ## The whole rule

// `easier_rate` is the fault rate of the work that the other line had in place of the culprit. It's
// none if harder work doesn't explain the reversal, as when two lines had the same mix and are good
// at different things.
pub data Cause { culprit: Load, easier_rate: Fraction? }

// There's always a product to name, so neither panic can be reached.
pub fn cause(pool: Pool, products: [Text], better: Standing, worse: Standing) -> Cause {
  spec all = all_work(pool, products, better, worse)
  proved require better.has_raw_from(pool, products), worse.has_raw_from(pool, products)
  proved require looks_worse(better, worse)
  claim all.has(result.culprit.value())
  claim result.culprit.value().is_to_blame(result.easier_rate?.value(), all, better, worse)
  claim went_badly(
    pool.cells.get((better.line, result.culprit.product)),
    pool.cells.get((worse.line, result.culprit.product)),
    result.easier_rate?.value(),
  )

  loads = loads_of(pool, products, better, worse)
  prove every work in all { work.agrees_with(pool, better, worse) }

  // Case 2, unless case 1 fits.
  if not is_own_doing(loads, better, worse) and easier_rate_of(loads) is some(easier_rate) {
    harder = harder_among(loads, easier_rate)
    if added_half(harder, easier_rate, better, worse) {
      culprit = costliest(harder, easier_rate) else panic("some product is harder")
      proof harder_work_went_badly(culprit.value(), all, easier_rate.value(), pool, better, worse)
      return Cause { culprit, easier_rate }
    }
  }

  // Cases 1 and 3 name the same product.
  proof blame_rules.harder_work_or_shortfall(pool, products, better, worse)
  culprit = worst_made(loads) else panic("some product was made worse")
  Cause { culprit, easier_rate: none }
}

// ## Each product's part in the two lines' work

// How one product figures in a pair's work. A share is the part of a line's checked output that was
// this product. `rate` is the better line's own, since only its own faults can make it look bad, or
// the other's if it wasn't checked there. `shortfall` is how much lower the better line's raw rate
// would be if it had made the product as well as the other did, or zero unless it was checked on
// both.
pub data Load {
  product: Text,
  better_share: Fraction,
  worse_share: Fraction,
  rate: Fraction,
  shortfall: Score,
}

pub spec fn Load.value(self) -> Work {
  Work {
    product: @product,
    better_share: @better_share.value(),
    worse_share: @worse_share.value(),
    rate: @rate.value(),
    shortfall: @shortfall.value(),
  }
}

spec fn values_of(loads: [Load]) -> [Work] { loads.map(load => load.value()) }

fn loads_of(pool: Pool, products: [Text], better: Standing, worse: Standing) -> List<Load> {
  claim values_of(result) == all_work(pool, products, better, worse)

  var loads = List<Load>()
  for at, product in products {
    invariant values_of(loads) == all_work(pool, products[..at], better, worse)

    if load_of(pool, product, better, worse) is some(load) { loads.push(load) }
  }

  loads
}

fn load_of(pool: Pool, product: Text, better: Standing, worse: Standing) -> Load? {
  claim result?.value() == blame_rules.work_on(pool, product, better, worse)

  (ours, theirs) = (pool.checked(better.line, product), pool.checked(worse.line, product))
  checked = ours else try theirs
  rate = checked.count.rate()
  better_share = Fraction(ours?.output else 0, better.checked_output)
  Load {
    product,
    better_share,
    worse_share: Fraction(theirs?.output else 0, worse.checked_output),
    rate,
    shortfall: better_share.times(rate.minus((theirs else checked).count.rate())),
  }
}

// ## Cases 1 and 3: the better line made some products worse

// Whether over half of the raw gap comes from making products worse than the other line does.
fn is_own_doing(loads: [Load], better: Standing, worse: Standing) -> Bool {
  spec all = values_of(loads)
  claim result == blame_rules.is_own_doing(all, better, worse)

  var total = Fraction(0, 1)
  for at, load in loads {
    invariant total.value() == blame_rules.total_shortfall(all[..at])

    total = total.plus(load.shortfall)
  }

  half_gap(better, worse).is_below(total)
}

fn half_gap(better: Standing, worse: Standing) -> Fraction {
  claim result.value() == blame_rules.half_gap(better, worse)

  better.raw.minus(worse.raw).times(Fraction(1, 2))
}

// Finds the product where doing worse than the other line added most to the raw rate. Its caller
// has to prove that there is one.
fn worst_made(loads: [Load]) -> Load? {
  spec all = values_of(loads)
  proved require any work in all { work.shortfall.top > 0 }
  claim result is some(load) and all.has(load.value()) and load.value().has_greatest_shortfall(all)

  loads[try fractions.find_greatest(loads.map(load => load.shortfall))]
}

// ## Case 2: the better line had harder work

// The fault rate of the work that the worse line had more of, or none if their mixes are the same.
fn easier_rate_of(loads: [Load]) -> Fraction? {
  claim result?.value() == blame_rules.easier_rate_of(values_of(loads))

  (share, faults) = excess(loads, :worse)
  faults.over(share)
}

// The share of its work that one line had in excess of the other's, and the faults in that.
fn excess(loads: [Load], line: PairedLine) -> (Fraction, Fraction) {
  spec all = values_of(loads)
  claim (result.0.value(), result.1.value()) == blame_rules.excess(all, line)

  var share = Fraction(0, 1), faults = Fraction(0, 1)
  for at, load in loads {
    invariant (share.value(), faults.value()) == blame_rules.excess(all[..at], line)

    prove all[..at + 1].last() == load.value()
    extra = load.extra_share(line)
    if not extra.is_positive() { continue }
    share = share.plus(extra)
    faults = faults.plus(extra.times(load.rate))
  }

  (share, faults)
}

fn Load.extra_share(self, line: PairedLine) -> Fraction {
  claim result.value() == @value().extra_share(line)

  match line {
    :better => @better_share.minus(@worse_share)
    :worse => @worse_share.minus(@better_share)
  }
}

// Going by difficulty alone would blame a product that both lines had alike, and going by share
// alone would blame an easy one.
fn harder_among(loads: [Load], easier_rate: Fraction) -> List<Load> {
  claim values_of(result) == blame_rules.harder_among(values_of(loads), easier_rate.value())

  proof keeps_the_harder(loads, easier_rate.value())
  loads.filter(it => it.worse_share.is_below(it.better_share) and easier_rate.is_below(it.rate))
}

// Whether these together added at least half of the raw gap. Two mixes are seldom just the same, so
// there's nearly always a little harder work, which mustn't be taken for the reason.
fn added_half(harder: [Load], easier_rate: Fraction, better: Standing, worse: Standing) -> Bool {
  spec all = values_of(harder)
  proved require are_harder(all, easier_rate.value()), looks_worse(better, worse)
  claim result == blame_rules.added_half(all, easier_rate.value(), better, worse)
  claim if result { harder.size > 0 }

  (total, half) = (total_cost(harder, easier_rate), half_gap(better, worse))
  proof compares_alike(
    total.value(),
    blame_rules.total_cost(all, easier_rate.value()),
    half.value(),
  )
  not total.is_below(half)
}

// The easier rate has digits from every product, so it's only multiplied in once, at the end.
fn total_cost(harder: [Load], easier_rate: Fraction) -> Fraction {
  spec all = values_of(harder)
  proved require are_harder(all, easier_rate.value())
  claim result.value().equals(blame_rules.total_cost(all, easier_rate.value()))

  proof costs_add_up(all, easier_rate.value())
  (share, faults) = excess(harder, :better)
  faults.minus(share.times(easier_rate))
}

// Finds the product whose larger share cost the most faults. Its caller has to prove that there is
// one.
fn costliest(harder: [Load], easier_rate: Fraction) -> Load? {
  spec all = values_of(harder)
  proved require all.size > 0, are_harder(all, easier_rate.value())
  claim result is some(load)
    and all.has(load.value())
    and load.value().is_costliest(all, easier_rate.value())

  costs = harder.map(load => scaled_cost(load, easier_rate))
  proof scaled_costs_keep_order(costs, all, easier_rate.value())
  harder[try fractions.find_greatest(costs)]
}

// A product's cost, times the easier rate's denominator. That has digits from every product, so if
// the costs kept it, comparing each two would take two long multiplications.
fn scaled_cost(load: Load, easier_rate: Fraction) -> Score {
  spec work = load.value()
  claim is_scaled_cost(result.value(), work, easier_rate.value())
  claim if work.worse_share.is_below(work.better_share) {
    (result.sign() > 0) == work.is_harder_than(easier_rate.value())
  }

  load.extra_share(:better).times(load.rate.scaled_minus(easier_rate))
}
