// What a fair rate must never do to a line. These don't give the formula, so they'd catch a wrong
// one.
part of fairness

// Whatever the mix, a line that's at least as good at every product never gets the higher fair
// rate. That's just what raw rates get wrong.
pub proof fn never_favors_the_worse_line(pool: Pool, good: Text, bad: Text, mix: [Portion]) {
  require is_as_good_at_all(pool, good, bad, mix)
  claim if fair_rate(pool, good, mix) returns some(low)
      and fair_rate(pool, bad, mix) returns some(high) {
    low.value().is_at_most(high.value())
  }

  has_no_more_faults(pool, good, bad, mix)
  if mix.size > 0 {
    per_piece = Ratio(1, output_of_mix(mix))
    ratios.times_keeps_order(faults_given(pool, bad, mix), faults_given(pool, good, mix), per_piece)
  }
}

// No mix can help or hurt a line that has the same rate for every product.
pub proof fn leaves_a_steady_line_alone(pool: Pool, line: Text, mix: [Portion], rate: Ratio) {
  require is_steady(pool, line, mix, rate)
  claim if fair_rate(pool, line, mix) returns some(fair) { fair.value().equals(rate) }

  has_steady_faults(pool, line, mix, rate)
}

spec fn is_as_good_at_all(pool: Pool, good: Text, bad: Text, mix: [Portion]) -> Bool {
  has_checked_all(pool, good, mix) and has_checked_all(pool, bad, mix) and every it in mix {
    own_rate(pool, good, it.product).is_at_most(own_rate(pool, bad, it.product))
  }
}

spec fn is_steady(pool: Pool, line: Text, mix: [Portion], rate: Ratio) -> Bool {
  has_checked_all(pool, line, mix)
    and every it in mix { own_rate(pool, line, it.product).equals(rate) }
}

proof fn has_no_more_faults(pool: Pool, good: Text, bad: Text, mix: [Portion]) {
  require is_as_good_at_all(pool, good, bad, mix)
  claim faults_given(pool, good, mix).is_at_most(faults_given(pool, bad, mix))

  if mix.last() is some(last) {
    (earlier, pieces) = (mix[..mix.size - 1], Ratio(last.output, 1))
    (low, high) = (own_rate(pool, good, last.product), own_rate(pool, bad, last.product))
    (fewer, more) = (faults_given(pool, good, earlier), faults_given(pool, bad, earlier))
    has_no_more_faults(pool, good, bad, earlier)
    ratios.times_keeps_order(high, low, pieces)
    ratios.plus_keeps_order(fewer, more, low.times(pieces), high.times(pieces))
  }
}

proof fn has_steady_faults(pool: Pool, line: Text, mix: [Portion], rate: Ratio) {
  require is_steady(pool, line, mix, rate)
  claim faults_given(pool, line, mix).equals(rate.times(Ratio(output_of_mix(mix), 1)))

  if mix.last() is some(last) {
    earlier = mix[..mix.size - 1]
    (faults, own) = (faults_given(pool, line, earlier), own_rate(pool, line, last.product))
    has_steady_faults(pool, line, earlier, rate)
    adds_at_one_rate(faults, own, rate, output_of_mix(earlier), last.output)
  }
}

proof fn adds_at_one_rate(faults: Ratio, own: Ratio, rate: Ratio, pieces: Int, more: Int) {
  require faults.equals(rate.times(Ratio(pieces, 1))), own.equals(rate)
  claim faults.plus(own.times(Ratio(more, 1))).equals(rate.times(Ratio(pieces + more, 1)))
}

// ## Raw rates

// What a line made but nobody checked can't dilute its raw rate. If every product that was checked
// on it has one rate, that's its raw rate, whatever the figures are.
pub proof fn unchecked_output_is_never_faultless(
  pool: Pool,
  products: [Text],
  standing: Standing,
  rate: Ratio,
) {
  require standing.has_raw_from(pool, products),
    is_steady_where_checked(pool, standing.line, products, rate)
  claim standing.raw.value().equals(rate)

  has_steady_own_faults(pool, standing.line, products, rate)
}

spec fn is_steady_where_checked(pool: Pool, line: Text, products: [Text], rate: Ratio) -> Bool {
  every product in products {
    if pool.cells.get((line, product)) is some(count) { count.ratio().equals(rate) }
  }
}

proof fn has_steady_own_faults(pool: Pool, line: Text, products: [Text], rate: Ratio) {
  require is_steady_where_checked(pool, line, products, rate)
  claim own_faults(pool, line, products)
    .equals(rate.times(Ratio(checked_output_of(pool, line, products), 1)))

  if products.last() is some(last) {
    earlier = products[..products.size - 1]
    (faults, pieces) = (own_faults(pool, line, earlier), checked_output_of(pool, line, earlier))
    has_steady_own_faults(pool, line, earlier, rate)
    if pool.cells.get((line, last)) is some(count) {
      adds_at_one_rate(faults, count.ratio(), rate, pieces, pool.output_of((line, last)))
    }
  }
}

// If each output is just what was examined, a raw rate is the line's faulty over its examined.
pub proof fn raw_rates_are_counted(pool: Pool, products: [Text], standings: [Standing]) {
  require pool.has_only(products)
  require every it in standings { it.has_total_from(pool) and it.has_raw_from(pool, products) }
  claim if products.all_distinct(it => it) and pool.outputs_are_examined() {
    every it in standings { it.raw.value() == it.count.ratio() }
  }

  if products.all_distinct(it => it) and pool.outputs_are_examined() {
    prove every it in standings { it.raw.value() == it.count.ratio() } by {
      adds_up_the_counts(pool, it.line, products)
      has_all_counts(pool, it.line, products, it.count)
    }
  }
}

spec fn counted_among(pool: Pool, line: Text, products: [Text], measure: Measure) -> Int {
  pool.cells.entry_list()
    .sum(it => if it.key.0 == line and products.has(it.key.1) { measure.of(it.value) } else { 0 })
}

proof fn adds_up_the_counts(pool: Pool, line: Text, products: [Text]) {
  require products.all_distinct(it => it), pool.outputs_are_examined()
  claim own_faults(pool, line, products) == Ratio(counted_among(pool, line, products, :faulty), 1)
  claim checked_output_of(pool, line, products) == counted_among(pool, line, products, :examined)

  if products.size > 0 {
    adds_up_the_counts(pool, line, products[..products.size - 1])
    last_adds_its_count(pool, line, products, :faulty)
    last_adds_its_count(pool, line, products, :examined)  // One for each claim.
  }
}

proof fn last_adds_its_count(pool: Pool, line: Text, products: [Text], measure: Measure) {
  require products.size > 0, products.all_distinct(it => it)

  spec last = products.size - 1
  claim counted_among(pool, line, products, measure)
    == counted_among(pool, line, products[..last], measure)
      + measure.of(pool.cells.get((line, products[last])))
}

proof fn has_all_counts(pool: Pool, line: Text, products: [Text], total: Count) {
  require pool.has_only(products), pool.is_line_total(line, total)
  claim counted_among(pool, line, products, :faulty) == total.faulty
  claim counted_among(pool, line, products, :examined) == total.examined
}
