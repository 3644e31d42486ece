// The places that the page shows never contradict the rates, or the pairs that it highlights.
part of ranking

import ../reversals { reverses }

// A line is placed ahead of another exactly when its rate is lower, however little.
pub proof fn places_follow_rates(rates: [Ratio], a: Ratio, b: Ratio) {
  require rates.has(a)
  claim (place_among(rates, a) < place_among(rates, b)) == a.is_below(b)

  counts_follow_rates(rates, a, b)
}

// A pair is reversed exactly when its raw places and its fair places are in opposite orders.
pub proof fn places_cross_when_reversed(
  all: [Standing],
  i: Int,
  j: Int,
  a: LineRates,
  b: LineRates,
) {
  require 0 <= i < all.size, 0 <= j < all.size, a.shows(all[i], all), b.shows(all[j], all)
  claim reverses(all[i], all[j])
    == (a.raw.place > b.raw.place and 0 < a.fair_place() < b.fair_place())

  places_follow_rates(all.map(it => it.raw.value()), all[j].raw.value(), all[i].raw.value())
  if all[i].fair is some(low) and all[j].fair is some(high) {
    places_follow_rates(all.filter_map(it => it.fair?.value()), low.value(), high.value())
  }
}

proof fn counts_follow_rates(rates: [Ratio], a: Ratio, b: Ratio) {
  spec lead = place_among(rates, b) - place_among(rates, a)
  claim if a.is_below(b) { lead >= Int(rates.has(a)) } else { lead <= 0 }

  if rates.size > 0 {
    counts_follow_rates(rates[1..], a, b)

    // A rate that's below the lower of the two is below the other too.
    ratios.order_is_transitive(rates[0], a, b)
    ratios.order_is_transitive(rates[0], b, a)  // Either may be the lower.
  }
}
