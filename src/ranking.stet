// Gives each compared line its rates and its places, as the page shows them.
part proofs/ranking

import ./counts { Count }
import ./fairness { Standing }
import ./fractions { Fraction, is_rounded_from }
import ./ratios { Ratio }

// The lowest rate has place 1, and lines that tie share a place.
pub data Placed { rate: F64, place: Int }

// `coverage` and `scarce_share` are as in `fairness.Standing`.
pub data LineRates {
  key name: Text,
  count: Count,
  raw: Placed,
  fair: Placed?,
  coverage: F64,
  scarce_share: F64?,
}

// Says that each line comes once, with its own figures, and that the best comes first.
pub spec fn is_ranking_of(lines: [LineRates], standings: [Standing]) -> Bool {
  is_permutation(lines.map(it => it.name), standings.map(it => it.line))
    and (every line in lines {
      any it in standings { line.shows(it, standings) }
    })
    and every at in 1..lines.size { lines[at - 1].fair_place() <= lines[at].fair_place() }
}

pub spec fn LineRates.fair_place(self) -> Int { @fair?.place else 0 }

pub spec fn LineRates.shows(self, standing: Standing, all: [Standing]) -> Bool {
  opaque

  @name == standing.line
    and @count == standing.count
    and is_rounded_from(@coverage, standing.coverage.value())
    and is_rounded_from(@raw.rate, standing.raw.value())
    and @raw.place == place_among(all.map(it => it.raw.value()), standing.raw.value())
    and match standing.fair {
      some(rate) => @fair is some(fair)
        and is_rounded_from(fair.rate, rate.value())
        and fair.place == place_among(all.filter_map(it => it.fair?.value()), rate.value())
      none => @fair is none
    }
    and match standing.scarce_share {
      some(share) => @scarce_share is some(sent) and is_rounded_from(sent, share.value())
      none => @scarce_share is none
    }
}

spec fn place_among(rates: [Ratio], rate: Ratio) -> Int {
  1 + rates.count(other => other.is_below(rate))
}

pub fn ranked(standings: [Standing]) -> List<LineRates> {
  claim is_ranking_of(result, standings)

  raw_rates = standings.map(it => it.raw)
  fair_rates = standings.filter_map(it => it.fair)
  prove raw_rates.map(it => it.value()) == standings.map(it => it.raw.value())
  prove fair_rates.map(it => it.value()) == standings.filter_map(it => it.fair?.value())
  lines = standings.map(it => LineRates {
    name: it.line,
    count: it.count,
    raw: placed(it.raw, raw_rates),
    fair: it.fair.map(rate => placed(rate, fair_rates)),
    coverage: it.coverage.to_float(),
    scarce_share: it.scarce_share?.to_float(),
  })

  prove lines.map(it => it.name) == standings.map(it => it.line)
  prove every at, line in lines { line.shows(standings[at], standings) }
  lines.sorted_by(line => (line.fair?.place else 0, line.raw.place))
}

fn placed(rate: Fraction, all_rates: [Fraction]) -> Placed {
  claim is_rounded_from(result.rate, rate.value())
  claim result.place == place_among(all_rates.map(it => it.value()), rate.value())

  Placed { rate: rate.to_float(), place: 1 + all_rates.count(other => other.is_below(rate)) }
}
