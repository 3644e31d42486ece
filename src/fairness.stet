// Works out the fault rate that a line would have had with the whole workshop's mix of products.
// Statisticians call this direct standardization.
part proofs/fairness

import ../share/sampling { few_pieces }
import ./counts { Count, Measure, Output, Pool }
import ./fractions { Fraction }
import ./ratios { Ratio }

// One product's part of the mix. `count` and `output` are for the whole workshop, including any
// lines that aren't being compared. The output is its weight.
pub data Portion { product: Text, count: Count, output: Output }

// `raw` is over `checked_output`, which is the line's output of the products that were checked on
// it. `fair` is none if the compared lines have no product in common. `coverage` is the share of
// all of the line's output that is of products in the mix.
pub data Standing {
  line: Text,
  count: Count,
  checked_output: Output,
  raw: Fraction,
  fair: Fraction?,
  coverage: Fraction,
  scarce_share: Fraction?,
}

pub spec fn Standing.has_total_from(self, pool: Pool) -> Bool { pool.is_line_total(@line, @count) }

pub spec fn Standing.has_raw_from(self, pool: Pool, products: [Text]) -> Bool {
  @checked_output == checked_output_of(pool, @line, products)
    and @raw.value() == own_faults(pool, @line, products).per(@checked_output)
}

pub spec fn Standing.has_coverage_of(self, pool: Pool, mix: [Portion]) -> Bool {
  whole = pool.output_where((name, _) => name == @line)
  whole > 0 and @coverage.value() == Ratio(own_output(pool, @line, mix), whole)
}

pub spec fn checked_output_of(pool: Pool, line: Text, products: [Text]) -> Int {
  products.sum(product => pool.checked_output_of((line, product)))
}

pub spec fn own_faults(pool: Pool, line: Text, products: [Text]) -> Ratio {
  last = products.last() else return Ratio(0, 1)
  own_faults(pool, line, products[..products.size - 1]).plus(pool.faults_of((line, last)))
}

pub data Comparison { standings: List<Standing>, mix: List<Portion>, left_out: List<Text> }

spec fn is_checked_on_all(pool: Pool, lines: [Text], product: Text) -> Bool {
  lines.size > 0 and every line in lines { pool.cells.has((line, product)) }
}

// Compares `lines`, each of which has some count of `products` in the pool.
pub fn compare(pool: Pool, lines: [Text], products: [Text]) -> Comparison {
  claim result.mix.map(it => it.product)
    == products.filter(it => is_checked_on_all(pool, lines, it))
  claim result.left_out == products.filter(it => not is_checked_on_all(pool, lines, it))
  claim result.standings.map(it => it.line) == lines
  claim every standing in result.standings {
    identical(standing.fair, fair_rate(pool, standing.line, result.mix))
      and identical(standing.scarce_share, scarce_share(pool, standing.line, result.mix))
  }

  // A raw count includes the products that are left out, and a weight the lines that aren't
  // compared.
  claim every it in result.standings { it.has_total_from(pool) }
  claim every it in result.standings { it.has_raw_from(pool, products) }
  claim every it in result.mix { pool.is_product_total(it.product, it.count) }
  claim every it in result.mix {
    it.output == pool.output_where((_, name) => name == it.product)
  }

  claim every it in result.standings { it.has_coverage_of(pool, result.mix) }

  var mix = List<Portion>(), left_out = List<Text>()
  for product in products {
    if not lines.is_empty() and lines.all(line => pool.get(line, product) is not none) {
      count = pool.product_total(product) else panic("it was checked on every compared line")
      output = count.examined + pool.unexamined_of_product(product)
      mix.push(Portion { product, count, output })
    } else {
      left_out.push(product)
    }
  }

  var standings = List<Standing>()
  for line in lines {
    count = pool.line_total(line) else panic("a line with no tallies can't be compared")
    (faults, checked_output) = checked_work(pool, line, products)
    standings.push(Standing {
      line,
      count,
      checked_output,
      raw: faults.per(checked_output),
      fair: fair_rate(pool, line, mix),
      coverage: Fraction(
        covered_output(pool, line, mix),
        count.examined + pool.unexamined_on_line(line),
      ),
      scarce_share: scarce_share(pool, line, mix),
    })
  }

  Comparison { standings, mix, left_out }
}

// The faults in a line's output of the products that were checked on it, and the size of that
// output.
fn checked_work(pool: Pool, line: Text, products: [Text]) -> (Fraction, Int) {
  claim result.0.value() == own_faults(pool, line, products)
  claim result.1 == checked_output_of(pool, line, products)

  var faults = Fraction(0, 1), output = 0
  for at, product in products {
    invariant faults.value() == own_faults(pool, line, products[..at])
    invariant output == checked_output_of(pool, line, products[..at])

    checked = pool.checked(line, product) else continue
    faults = faults.plus(checked.faults())
    output += checked.output
  }

  (faults, output)
}

fn covered_output(pool: Pool, line: Text, mix: [Portion]) -> Int {
  claim result == own_output(pool, line, mix)

  var covered = 0
  for portion in mix {
    own = pool.checked(line, portion.product) else panic("all of the mix was checked on this line")
    covered += own.output
  }

  covered
}

fn own_count(pool: Pool, line: Text, portion: Portion) -> Count {
  pool.get(line, portion.product) else panic("all of the mix was checked on this line")
}

pub spec fn own_output(pool: Pool, line: Text, mix: [Portion]) -> Int {
  mix.sum(portion => pool.output_of((line, portion.product)))
}

pub spec fn has_checked_all(pool: Pool, line: Text, mix: [Portion]) -> Bool {
  every portion in mix { pool.cells.has((line, portion.product)) }
}

pub spec fn own_rate(pool: Pool, line: Text, product: Text) -> Ratio {
  require pool.cells.has((line, product))

  pool.cells[(line, product)].ratio()
}

pub spec fn output_of_mix(mix: [Portion]) -> Int { mix.sum(portion => portion.output) }

// The faults that a line would have had if it had made every piece of the mix, at its own rates.
pub spec fn faults_given(pool: Pool, line: Text, mix: [Portion]) -> Ratio {
  require has_checked_all(pool, line, mix)

  last = mix.last() else return Ratio(0, 1)
  faults_given(pool, line, mix[..mix.size - 1])
    .plus(own_rate(pool, line, last.product).times(Ratio(last.output, 1)))
}

// Averages a line's own rates, with each product weighted by its part of the mix.
pub fn fair_rate(pool: Pool, line: Text, mix: [Portion]) -> Fraction? {
  claim (result is none)
    == (mix.is_empty() or any portion in mix { not pool.cells.has((line, portion.product)) })

  claim if result is some(rate) {
    rate.value() == faults_given(pool, line, mix).times(Ratio(1, output_of_mix(mix)))
  }

  // A line only looks faultless if every product in the mix was checked on it, and none had a
  // fault.
  claim if result is some(rate) and rate.sign() <= 0 {
    every portion in mix { pool.cells.get((line, portion.product))?.faulty == 0 }
  }

  if mix.is_empty() { return none }
  var expected_faults = Fraction(0, 1)
  for at, portion in mix {
    invariant has_checked_all(pool, line, mix[..at])
    invariant expected_faults.value() == faults_given(pool, line, mix[..at])
    invariant expected_faults.sign() >= 0
    invariant if expected_faults.sign() == 0 {
      every earlier in mix[..at] { pool.cells.get((line, earlier.product))?.faulty == 0 }
    }

    own = try pool.get(line, portion.product)
    expected_faults = expected_faults.plus(own.rate().times(Fraction(portion.output, 1)))
  }

  expected_faults.times(Fraction(1, mix.sum(portion => portion.output)))
}

// The share of the mix whose products have few pieces on this line, or none if no product has.
pub fn scarce_share(pool: Pool, line: Text, mix: [Portion]) -> Fraction? {
  claim (result is not none)
    == any it in mix { Measure.examined.of(pool.cells.get((line, it.product))) < 30 }

  scarce = mix.filter(portion => own_count(pool, line, portion).examined < few_pieces)
  if scarce.is_empty() { return none }
  Fraction(scarce.sum(it => it.output), mix.sum(it => it.output))
}

// Estimates how far apart the fair rates of two equally good lines could be, 19 times out of 20,
// from nothing but the luck of which pieces were examined.
pub fn chance_gap(pool: Pool, lines: [Text; 2], mix: [Portion]) -> F64 {
  pieces = F64(mix.sum(portion => portion.output))
  var variance = 0.0
  for line in lines {
    for portion in mix {
      weight = F64(portion.output) / pieces
      variance += weight * weight * variance_of(own_count(pool, line, portion))
    }
  }

  1.96 * variance.sqrt()
}

// This adds a good piece and a faulty one, as Agresti and Caffo do. Otherwise a handful of
// faultless pieces would count as certainty.
fn variance_of(count: Count) -> F64 {
  pieces = F64(count.examined) + 2.0
  rate = (F64(count.faulty) + 1.0) / pieces
  rate * (1.0 - rate) / pieces
}
