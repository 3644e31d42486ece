// Which product is to blame for a reversal, as NOTES.md gives the rule. Only claims use this file.
part proofs/blame

import ./counts { Count, Pool }
import ./fairness { Standing }
import ./ratios { Ratio }
import ./reversals { PairedLine }

// ## The whole rule

// There's an easier rate only if harder work is the reason.
pub spec fn Work.is_to_blame(
  self,
  easier_rate: Ratio?,
  all: [Work],
  better: Standing,
  worse: Standing,
) -> Bool {
  if not is_own_doing(all, better, worse) and harder_work_added_half(all, better, worse) {
    @is_costliest_harder_work(all) and easier_rate == easier_rate_of(all)
  } else {
    @has_greatest_shortfall(all) and easier_rate is none
  }
}

// Whatever the rule above, a product that went well on a line can't have made it look bad. It had
// faults there, and more often than the work that's called easier. If none is, it had them more
// often than on the other line.
pub spec fn went_badly(ours: Count?, theirs: Count?, easier_rate: Ratio?) -> Bool {
  ours is some(count)
    and count.faulty > 0
    and (easier_rate else theirs?.ratio()) is some(lower)
    and lower.is_below(count.ratio())
}

// ## Each product's part in the two lines' work

// What `blame.Load` has to hold.
pub spec data Work {
  product: Text,
  better_share: Ratio,
  worse_share: Ratio,
  rate: Ratio,
  shortfall: Ratio,
}

// The work on each product that was checked on either line.
pub spec fn all_work(pool: Pool, products: [Text], better: Standing, worse: Standing) -> [Work] {
  products.filter_map(product => work_on(pool, product, better, worse))
}

pub spec fn work_on(pool: Pool, product: Text, better: Standing, worse: Standing) -> Work? {
  opaque

  claim if result is some(work) { work.agrees_with(pool, better, worse) }

  (ours, theirs) = (pool.cells.get((better.line, product)), pool.cells.get((worse.line, product)))
  checked = ours else try theirs
  better_share = Ratio(pool.checked_output_of((better.line, product)), better.checked_output)
  Work {
    product,
    better_share,
    worse_share: Ratio(pool.checked_output_of((worse.line, product)), worse.checked_output),
    rate: checked.ratio(),
    shortfall: better_share.times(checked.ratio().minus((theirs else checked).ratio())),
  }
}

// What a proof needs to know of a Work, given the two lines' counts of its product.
pub spec fn Work.agrees_with(self, pool: Pool, better: Standing, worse: Standing) -> Bool {
  (ours, theirs) = (pool.cells.get((better.line, @product)), pool.cells.get((worse.line, @product)))
  0 <= @rate.top <= @rate.bottom
    and (if @worse_share.is_below(@better_share) { ours?.ratio() == @rate })
    and (if @shortfall.top > 0 { went_badly(ours, theirs, none) })
}

// ## Cases 1 and 3: the better line made some products worse

// Over half of the raw gap comes from making the same products worse than the other line does.
pub spec fn is_own_doing(all: [Work], better: Standing, worse: Standing) -> Bool {
  half_gap(better, worse).is_below(total_shortfall(all))
}

pub spec fn total_shortfall(all: [Work]) -> Ratio {
  claim if result.top > 0 {
    any work in all { work.shortfall.top > 0 }
  }

  last = all.last() else return Ratio(0, 1)
  total_shortfall(all[..all.size - 1]).plus(last.shortfall)
}

pub spec fn half_gap(better: Standing, worse: Standing) -> Ratio {
  better.raw.value().minus(worse.raw.value()).times(Ratio(1, 2))
}

pub spec fn Work.has_greatest_shortfall(self, all: [Work]) -> Bool {
  @shortfall.top > 0 and every other in all { other.shortfall.is_at_most(@shortfall) }
}

// ## Case 2: the better line had harder work

// The harder products together added at least half of the raw gap.
pub spec fn harder_work_added_half(all: [Work], better: Standing, worse: Standing) -> Bool {
  easier_rate_of(all) is some(easier_rate)
    and added_half(harder_among(all, easier_rate), easier_rate, better, worse)
}

pub spec fn Work.is_costliest_harder_work(self, all: [Work]) -> Bool {
  easier_rate_of(all) is some(easier_rate)
    and @is_harder_than(easier_rate)
    and @is_costliest(harder_among(all, easier_rate), easier_rate)
}

// The fault rate of what the worse line had instead, or none if it had more of nothing.
pub spec fn easier_rate_of(all: [Work]) -> Ratio? {
  (share, faults) = excess(all, :worse)
  if share.top > 0 { faults.over(share) } else { none }
}

// The share of its work that one line had in excess of the other's, and the faults in that.
pub spec fn excess(all: [Work], line: PairedLine) -> (Ratio, Ratio) {
  claim if every work in all { work.rate.top >= 0 } { result.1.top >= 0 }
  claim result.0.top > 0 or (result.0.top == 0 and result.1.top == 0)

  last = all.last() else return (Ratio(0, 1), Ratio(0, 1))
  (share, faults) = excess(all[..all.size - 1], line)
  extra = last.extra_share(line)
  if extra.top <= 0 { return (share, faults) }
  (share.plus(extra), faults.plus(extra.times(last.rate)))
}

pub spec fn Work.extra_share(self, line: PairedLine) -> Ratio {
  if line is :better {
    @better_share.minus(@worse_share)
  } else {
    @worse_share.minus(@better_share)
  }
}

pub spec fn harder_among(all: [Work], easier_rate: Ratio) -> [Work] {
  all.filter(work => work.is_harder_than(easier_rate))
}

// The better line had more of it, and it fails more often than what the other had instead.
pub spec fn Work.is_harder_than(self, easier_rate: Ratio) -> Bool {
  @worse_share.is_below(@better_share) and easier_rate.is_below(@rate)
}

pub spec fn added_half(
  harder: [Work],
  easier_rate: Ratio,
  better: Standing,
  worse: Standing,
) -> Bool {
  half_gap(better, worse).is_at_most(total_cost(harder, easier_rate))
}

pub spec fn total_cost(works: [Work], easier_rate: Ratio) -> Ratio {
  last = works.last() else return Ratio(0, 1)
  total_cost(works[..works.size - 1], easier_rate).plus(last.cost(easier_rate))
}

// What having more of it added to the better line's raw rate.
pub spec fn Work.cost(self, easier_rate: Ratio) -> Ratio {
  @better_share.minus(@worse_share).times(@rate.minus(easier_rate))
}

pub spec fn Work.is_costliest(self, harder: [Work], easier_rate: Ratio) -> Bool {
  every other in harder { other.cost(easier_rate).is_at_most(@cost(easier_rate)) }
}
