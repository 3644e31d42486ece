// What a fair rate must never do to a line. These don't give the formula, so they'd catch a wrong
// one.
part of fairness

// Whatever the mix, a line that's at least as good at every product never gets the higher fair
// rate. That's just what raw rates get wrong.
pub proof fn never_favors_the_worse_line(pool: Pool, good: Text, bad: Text, mix: [Portion]) {
  require is_as_good_at_all(pool, good, bad, mix)
  claim if fair_rate(pool, good, mix) returns some(low)
      and fair_rate(pool, bad, mix) returns some(high) {
    low.value().is_at_most(high.value())
  }

  has_no_more_faults(pool, good, bad, mix)
  if mix.size > 0 {
    per_piece = Ratio(1, pieces_in(mix))
    ratios.times_keeps_order(faults_given(pool, bad, mix), faults_given(pool, good, mix), per_piece)
  }
}

// No mix can help or hurt a line that has the same rate for every product.
pub proof fn leaves_a_steady_line_alone(pool: Pool, line: Text, mix: [Portion], rate: Ratio) {
  require is_steady(pool, line, mix, rate)
  claim if fair_rate(pool, line, mix) returns some(fair) { fair.value().equals(rate) }

  has_steady_faults(pool, line, mix, rate)
}

spec fn is_as_good_at_all(pool: Pool, good: Text, bad: Text, mix: [Portion]) -> Bool {
  has_made_all(pool, good, mix) and has_made_all(pool, bad, mix) and every it in mix {
    own_rate(pool, good, it.product).is_at_most(own_rate(pool, bad, it.product))
  }
}

spec fn is_steady(pool: Pool, line: Text, mix: [Portion], rate: Ratio) -> Bool {
  has_made_all(pool, line, mix)
    and every it in mix { own_rate(pool, line, it.product).equals(rate) }
}

proof fn has_no_more_faults(pool: Pool, good: Text, bad: Text, mix: [Portion]) {
  require is_as_good_at_all(pool, good, bad, mix)
  claim faults_given(pool, good, mix).is_at_most(faults_given(pool, bad, mix))

  if mix.last() is some(last) {
    (earlier, pieces) = (mix[..mix.size - 1], Ratio(last.output, 1))
    (low, high) = (own_rate(pool, good, last.product), own_rate(pool, bad, last.product))
    (fewer, more) = (faults_given(pool, good, earlier), faults_given(pool, bad, earlier))
    has_no_more_faults(pool, good, bad, earlier)
    ratios.times_keeps_order(high, low, pieces)
    ratios.plus_keeps_order(fewer, more, low.times(pieces), high.times(pieces))
  }
}

proof fn has_steady_faults(pool: Pool, line: Text, mix: [Portion], rate: Ratio) {
  require is_steady(pool, line, mix, rate)
  claim faults_given(pool, line, mix).equals(rate.times(Ratio(pieces_in(mix), 1)))

  if mix.last() is some(last) {
    earlier = mix[..mix.size - 1]
    (faults, own) = (faults_given(pool, line, earlier), own_rate(pool, line, last.product))
    has_steady_faults(pool, line, earlier, rate)
    adds_at_one_rate(faults, own, rate, pieces_in(earlier), last.output)
  }
}

proof fn adds_at_one_rate(faults: Ratio, own: Ratio, rate: Ratio, pieces: Int, more: Int) {
  require faults.equals(rate.times(Ratio(pieces, 1))), own.equals(rate)
  claim faults.plus(own.times(Ratio(more, 1))).equals(rate.times(Ratio(pieces + more, 1)))
}
