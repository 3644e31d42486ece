// Finds the pairs of lines whose order reverses.
import ./fairness { Standing }

// The lines of a reversed pair. The better one has the lower fair rate, and the higher raw rate.
pub type PairedLine = better | worse

// Returns the positions of each pair, with the line that's really better first.
pub fn reversed_pairs(standings: [Standing]) -> List<(Int, Int)> {
  claim every i: Int, j: Int { result.has((i, j)) == is_reversed_at(standings, i, j) }
  claim result.all_distinct(pair => pair)

  var pairs = List<(Int, Int)>()
  for i, better in standings {
    invariant pairs.all_distinct(pair => pair)

    // It has just the reversed pairs whose better line comes before this one.
    invariant every a: Int, b: Int {
      pairs.has((a, b)) == (a < i and is_reversed_at(standings, a, b))
    }

    for j, worse in standings {
      invariant every a: Int, b: Int {
        pairs.has((a, b)) == ((a < i or (a == i and b < j)) and is_reversed_at(standings, a, b))
      }

      if is_reversed(better, worse) { pairs.push((i, j)) }
    }
  }

  pairs
}

// Nobody is told that each of two lines is better than the other, or that a line beats itself.
pub proof fn never_both_ways(a: Standing, b: Standing) {
  claim not (is_reversed(a, b) and is_reversed(b, a))
}

pub spec fn is_reversed_at(standings: [Standing], i: Int, j: Int) -> Bool {
  0 <= i < standings.size and 0 <= j < standings.size and reverses(standings[i], standings[j])
}

pub spec fn reverses(better: Standing, worse: Standing) -> Bool {
  looks_worse(better, worse) and is_fairly_better(better, worse)
}

pub spec fn looks_worse(a: Standing, b: Standing) -> Bool { b.raw.value().is_below(a.raw.value()) }

spec fn is_fairly_better(a: Standing, b: Standing) -> Bool {
  a.fair is some(x)
    and b.fair is some(y)
    and x.top.value() * y.bottom.value() < y.top.value() * x.bottom.value()
}

fn is_reversed(better: Standing, worse: Standing) -> Bool {
  claim result == reverses(better, worse)

  lower = better.fair else return false
  higher = worse.fair else return false
  worse.raw.is_below(better.raw) and lower.is_below(higher)
}
