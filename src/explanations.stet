// Gathers what the page says about each pair of lines whose order reverses.
import ./counts { Count, Pool }
import ./fairness { Comparison, Portion, Standing }
import ./fractions { Fraction }
import ./reversals

// One line of a reversed pair. `share` and `count` are for the product that's to blame.
pub data Side { line: Text, raw: F64, fair: F64, share: F64, count: Count? }

// `rate` is the product's on both lines together, and `easier_rate` is as in `reversals.Cause`.
pub data Reversal {
  better: Side,
  worse: Side,
  product: Text,
  rate: F64,
  easier_rate: F64?,
  could_be_chance: Bool,
}

// The pair with the widest fair gap comes first, since it's the most misjudged.
pub fn all_reversals(pool: Pool, products: [Text], found: Comparison) -> List<Reversal> {
  proved require pool.has_only(products), every it in found.standings { it.has_total_from(pool) }

  var pairs = reversals.reversed_pairs(found.standings).map(((better, worse)) => {
    explained(pool, products, found.mix, found.standings[better], found.standings[worse])
  })

  pairs.sort_with((a, b) => a.worse.fair - a.better.fair > b.worse.fair - b.better.fair)
  pairs
}

fn explained(
  pool: Pool,
  products: [Text],
  mix: [Portion],
  better: Standing,
  worse: Standing,
) -> Reversal {
  proved require pool.has_only(products), better.has_total_from(pool), worse.has_total_from(pool)
  proved require reversals.looks_worse(better.count, worse.count)

  reversals.Cause { culprit, easier_rate } = reversals.cause(pool, products, better, worse)
  better_side = side(better, culprit.better_share, pool.get(better.line, culprit.product))
  worse_side = side(worse, culprit.worse_share, pool.get(worse.line, culprit.product))
  chance_gap = fairness.chance_gap(pool, [better.line, worse.line], mix)
  Reversal {
    better: better_side,
    worse: worse_side,
    product: culprit.product,
    rate: culprit.rate.to_float(),
    easier_rate: easier_rate?.to_float(),
    could_be_chance: worse_side.fair - better_side.fair < chance_gap,
  }
}

fn side(standing: Standing, share: Fraction, count: Count?) -> Side {
  fair = standing.fair?.to_float() else panic("a line in a reversed pair has a fair rate")
  Side {
    line: standing.line,
    raw: standing.count.rate().to_float(),
    fair,
    share: share.to_float(),
    count,
  }
}
