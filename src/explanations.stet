// Gathers what the page says about each pair of lines whose order reverses.
part proofs/explanations

import ./blame
import ./blame_rules { Work, went_badly }
import ./counts { Count, Pool }
import ./fairness { Comparison, Portion, Standing }
import ./fractions { Fraction, is_rounded_from }
import ./ratios { Ratio }
import ./reversals { reverses }

// One line of a reversed pair. `share` and `count` are for the product that's to blame.
pub data Side { line: Text, raw: F64, fair: F64, coverage: F64, share: F64, count: Count? }

// `rate` is the product's on the better line, and `easier_rate` is as in `blame.Cause`.
// `covers_under_half` says that the mix covers under half of one line's output, or of both.
pub data Reversal {
  better: Side,
  worse: Side,
  product: Text,
  rate: F64,
  easier_rate: F64?,
  could_be_chance: Bool,
  covers_under_half: Bool,
}

pub spec fn Reversal.lines(self) -> (Text, Text) { (@better.line, @worse.line) }

// Says that every reversed pair is there, and no other, each with an explanation that's true of it.
pub spec fn are_reversals_of(
  sent: [Reversal],
  pool: Pool,
  products: [Text],
  standings: [Standing],
) -> Bool {
  (every better in standings, worse in standings {
    if reverses(better, worse) {
      any it in sent { it.lines() == (better.line, worse.line) }
    }
  }) and every it in sent { it.is_true_of(pool, products, standings) }
}

spec fn Reversal.is_true_of(self, pool: Pool, products: [Text], standings: [Standing]) -> Bool {
  opaque

  any better in standings, worse in standings {
    reverses(better, worse) and @explains(pool, products, better, worse)
  }
}

spec fn Reversal.explains(
  self,
  pool: Pool,
  products: [Text],
  better: Standing,
  worse: Standing,
) -> Bool {
  opaque

  all = blame_rules.all_work(pool, products, better, worse)
  any culprit in all {
    @blames(culprit, all, better, worse) and @shows(culprit, pool, better, worse)
  }
}

spec fn Reversal.shows(self, culprit: Work, pool: Pool, better: Standing, worse: Standing) -> Bool {
  @product == culprit.product
    and is_rounded_from(@rate, culprit.rate)
    and @better.shows(better, culprit.better_share, pool.cells.get((better.line, @product)))
    and @worse.shows(worse, culprit.worse_share, pool.cells.get((worse.line, @product)))
    and @covers_under_half
      == (is_under_half(better.coverage.value()) or is_under_half(worse.coverage.value()))
}

spec fn is_under_half(share: Ratio) -> Bool { 2 * share.top < share.bottom }

spec fn Reversal.blames(
  self,
  culprit: Work,
  all: [Work],
  better: Standing,
  worse: Standing,
) -> Bool {
  if @easier_rate is some(rounded) {
    blame_rules.easier_rate_of(all) is some(easier_rate)
      and is_rounded_from(rounded, easier_rate)
      and culprit.is_to_blame(easier_rate, all, better, worse)
      and went_badly(@better.count, @worse.count, easier_rate)
  } else {
    culprit.is_to_blame(none, all, better, worse) and went_badly(@better.count, @worse.count, none)
  }
}

spec fn Side.shows(self, standing: Standing, share: Ratio, count: Count?) -> Bool {
  @line == standing.line
    and is_rounded_from(@raw, standing.raw.value())
    and standing.fair is some(fair)
    and is_rounded_from(@fair, fair.value())
    and is_rounded_from(@coverage, standing.coverage.value())
    and is_rounded_from(@share, share)
    and @count == count
}

// The pair with the widest fair gap comes first, since it's the most misjudged.
pub fn all_reversals(pool: Pool, products: [Text], found: Comparison) -> List<Reversal> {
  proved require every it in found.standings { it.has_raw_from(pool, products) }
  claim are_reversals_of(result, pool, products, found.standings)
  claim if found.standings.all_distinct(it => it.line) { result.all_distinct(it => it.lines()) }

  positions = reversals.reversed_pairs(found.standings)
  var pairs = positions.map(((better, worse)) => {
    explained(pool, products, found.mix, found.standings[better], found.standings[worse])
  })

  proof repeats_no_pair(pairs, positions, found.standings)

  prove every at, it in pairs { it.is_true_of(pool, products, found.standings) } by {
    is_true_at(it, pool, products, found.standings, positions[at].0, positions[at].1)
  }

  prove every i in 0..found.standings.size, j in 0..found.standings.size {
    if reverses(found.standings[i], found.standings[j]) { positions.has((i, j)) }
  }

  prove are_reversals_of(pairs, pool, products, found.standings)

  pairs.sort_with((a, b) => a.worse.fair - a.better.fair > b.worse.fair - b.better.fair)
  pairs
}

fn explained(
  pool: Pool,
  products: [Text],
  mix: [Portion],
  better: Standing,
  worse: Standing,
) -> Reversal {
  proved require better.has_raw_from(pool, products), worse.has_raw_from(pool, products)
  proved require reverses(better, worse)
  claim result.explains(pool, products, better, worse)
  claim result.lines() == (better.line, worse.line)

  blame.Cause { culprit, easier_rate } = blame.cause(pool, products, better, worse)
  spec blamed = culprit.value()
  better_side = side(better, culprit.better_share, pool.get(better.line, culprit.product))
  worse_side = side(worse, culprit.worse_share, pool.get(worse.line, culprit.product))
  chance_gap = fairness.chance_gap(pool, [better.line, worse.line], mix)
  half = Fraction(1, 2)
  reversal = Reversal {
    better: better_side,
    worse: worse_side,
    product: culprit.product,
    rate: culprit.rate.to_float(),
    easier_rate: easier_rate?.to_float(),
    could_be_chance: worse_side.fair - better_side.fair < chance_gap,
    covers_under_half: better.coverage.is_below(half) or worse.coverage.is_below(half),
  }

  proof is_explained_by(reversal, blamed, pool, products, better, worse)
  reversal
}

fn side(standing: Standing, share: Fraction, count: Count?) -> Side {
  claim result.shows(standing, share.value(), count)

  fair = standing.fair?.to_float() else panic("a line in a reversed pair has a fair rate")
  Side {
    line: standing.line,
    raw: standing.raw.to_float(),
    fair,
    coverage: standing.coverage.to_float(),
    share: share.to_float(),
    count,
  }
}
