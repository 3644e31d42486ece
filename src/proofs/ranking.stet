part of ranking

// A line is placed ahead of another exactly when its rate is lower, however little.
pub proof fn places_follow_rates(rates: [Ratio], a: Ratio, b: Ratio) {
  require rates.has(a)
  claim (place_among(rates, a) < place_among(rates, b)) == a.is_below(b)

  counts_follow_rates(rates, a, b)
}

proof fn counts_follow_rates(rates: [Ratio], a: Ratio, b: Ratio) {
  spec lead = place_among(rates, b) - place_among(rates, a)
  claim if a.is_below(b) { lead >= Int(rates.has(a)) } else { lead <= 0 }

  if rates.size > 0 {
    counts_follow_rates(rates[1..], a, b)
    ratios.order_is_transitive(rates[0], a, b)
    ratios.order_is_transitive(rates[0], b, a)
  }
}
