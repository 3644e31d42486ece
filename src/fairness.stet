// Works out the fault rate that a line would have had with the whole workshop's mix of products.
// Statisticians call this direct standardization.
part proofs/fairness

import ../share/sampling { few_pieces }
import ./counts { Count, Measure, Pool }
import ./fractions { Fraction }
import ./ratios { Ratio }

// One product's part of the mix. `count` is for the whole workshop, including any lines that aren't
// being compared.
pub data Portion { product: Text, count: Count }

// `fair` is none if the compared lines have no product in common. `coverage` is the share of the
// line's examined pieces that are of products in the mix.
pub data Standing {
  line: Text,
  count: Count,
  fair: Fraction?,
  coverage: Fraction,
  scarce_share: Fraction?,
}

pub spec fn Standing.has_total_from(self, pool: Pool) -> Bool { pool.is_line_total(@line, @count) }

pub data Comparison { standings: List<Standing>, mix: List<Portion>, left_out: List<Text> }

spec fn all_have_made(pool: Pool, lines: [Text], product: Text) -> Bool {
  lines.size > 0 and every line in lines { pool.cells.has((line, product)) }
}

// Compares `lines`, each of which has some count in the pool.
pub fn compare(pool: Pool, lines: [Text], products: [Text]) -> Comparison {
  claim result.mix.map(it => it.product) == products.filter(it => all_have_made(pool, lines, it))
  claim result.left_out == products.filter(it => not all_have_made(pool, lines, it))
  claim result.standings.map(it => it.line) == lines
  claim every standing in result.standings {
    identical(standing.fair, fair_rate(pool, standing.line, result.mix))
      and identical(standing.scarce_share, scarce_share(pool, standing.line, result.mix))
  }

  // A raw count includes the products that are left out, and a weight the lines that aren't
  // compared.
  claim every it in result.standings { it.has_total_from(pool) }
  claim every it in result.mix { pool.is_product_total(it.product, it.count) }
  claim every it in result.standings {
    it.coverage.value() == Ratio(own_pieces(pool, it.line, result.mix), it.count.examined)
  }

  var mix = List<Portion>(), left_out = List<Text>()
  for product in products {
    if not lines.is_empty() and lines.all(line => pool.get(line, product) is not none) {
      count = pool.product_total(product) else panic("a line has made it")
      mix.push(Portion { product, count })
    } else {
      left_out.push(product)
    }
  }

  var standings = List<Standing>()
  for line in lines {
    count = pool.line_total(line) else panic("a line with no tallies can't be compared")
    covered = mix.sum(portion => own_count(pool, line, portion).examined)
    standings.push(Standing {
      line,
      count,
      fair: fair_rate(pool, line, mix),
      coverage: Fraction(covered, count.examined),
      scarce_share: scarce_share(pool, line, mix),
    })
  }

  Comparison { standings, mix, left_out }
}

fn own_count(pool: Pool, line: Text, portion: Portion) -> Count {
  pool.get(line, portion.product) else panic("a compared line has made all of the mix")
}

pub spec fn own_pieces(pool: Pool, line: Text, mix: [Portion]) -> Int {
  mix.sum(portion => Measure.examined.of(pool.cells.get((line, portion.product))))
}

pub spec fn has_made_all(pool: Pool, line: Text, mix: [Portion]) -> Bool {
  every portion in mix { pool.cells.has((line, portion.product)) }
}

pub spec fn own_rate(pool: Pool, line: Text, product: Text) -> Ratio {
  require pool.cells.has((line, product))

  pool.cells[(line, product)].ratio()
}

pub spec fn pieces_in(mix: [Portion]) -> Int { mix.sum(portion => portion.count.examined) }

// The faults that a line would have had if it had made every piece of the mix, at its own rates.
pub spec fn faults_given(pool: Pool, line: Text, mix: [Portion]) -> Ratio {
  require has_made_all(pool, line, mix)

  last = mix.last() else return Ratio(0, 1)
  faults_given(pool, line, mix[..mix.size - 1])
    .plus(own_rate(pool, line, last.product).times(Ratio(last.count.examined, 1)))
}

// Averages a line's own rates, with each product weighted by its part of the mix.
pub fn fair_rate(pool: Pool, line: Text, mix: [Portion]) -> Fraction? {
  claim (result is none)
    == (mix.is_empty() or any portion in mix { not pool.cells.has((line, portion.product)) })

  claim if result is some(rate) {
    rate.value() == faults_given(pool, line, mix).times(Ratio(1, pieces_in(mix)))
  }

  // A line only looks faultless if every product in the mix was checked on it, and none had a
  // fault.
  claim if result is some(rate) and rate.sign() <= 0 {
    every portion in mix { pool.cells.get((line, portion.product))?.faulty == 0 }
  }

  if mix.is_empty() { return none }
  var expected_faults = Fraction(0, 1)
  for at, portion in mix {
    invariant has_made_all(pool, line, mix[..at])
    invariant expected_faults.value() == faults_given(pool, line, mix[..at])
    invariant expected_faults.sign() >= 0
    invariant if expected_faults.sign() == 0 {
      every earlier in mix[..at] { pool.cells.get((line, earlier.product))?.faulty == 0 }
    }

    own = try pool.get(line, portion.product)
    expected_faults = expected_faults.plus(own.rate().times(Fraction(portion.count.examined, 1)))
  }

  expected_faults.times(Fraction(1, mix.sum(portion => portion.count.examined)))
}

// The share of the mix whose products have few pieces on this line, or none if no product has.
pub fn scarce_share(pool: Pool, line: Text, mix: [Portion]) -> Fraction? {
  claim (result is not none)
    == any it in mix { Measure.examined.of(pool.cells.get((line, it.product))) < 30 }

  scarce = mix.filter(portion => own_count(pool, line, portion).examined < few_pieces)
  if scarce.is_empty() { return none }
  Fraction(scarce.sum(it => it.count.examined), mix.sum(it => it.count.examined))
}

// Estimates how far apart the fair rates of two equally good lines could be, 19 times out of 20,
// from nothing but the luck of which pieces were examined.
pub fn chance_gap(pool: Pool, lines: [Text; 2], mix: [Portion]) -> F64 {
  pieces = F64(mix.sum(portion => portion.count.examined))
  var variance = 0.0
  for line in lines {
    for portion in mix {
      weight = F64(portion.count.examined) / pieces
      variance += weight * weight * variance_of(own_count(pool, line, portion))
    }
  }

  1.96 * variance.sqrt()
}

// This adds a good piece and a faulty one, as Agresti and Caffo do. Otherwise a handful of
// faultless pieces would count as certainty.
fn variance_of(count: Count) -> F64 {
  pieces = F64(count.examined) + 2.0
  rate = (F64(count.faulty) + 1.0) / pieces
  rate * (1.0 - rate) / pieces
}
