// Counts of examined and faulty pieces.
import ./fractions { Fraction }
import ./ratios { Ratio }

// There's no Count of no pieces. What wasn't checked is none, so it can't pass for faultless.
pub data Count { examined: Int, faulty: Int } where examined >= 1 and 0 <= faulty <= examined

pub fn Count.plus(self, other: Count?) -> Count {
  more = other else return self
  Count { examined: @examined + more.examined, faulty: @faulty + more.faulty }
}

pub spec fn Count.ratio(self) -> Ratio { Ratio(@faulty, @examined) }

pub fn Count.rate(self) -> Fraction {
  claim result.value() == @ratio()

  Fraction(@faulty, @examined)
}

// Everyone's counts, added up for each line and product.
pub type Pool { pub readonly cells: Map<(Text, Text), Count> = Map() }

pub fn Pool.new() -> Pool { Pool {} }

pub fn Pool.add(edit self, line: Text, product: Text, count: Count) {
  @cells[(line, product)] = count.plus(@get(line, product))
}

pub fn Pool.get(self, line: Text, product: Text) -> Count? { @cells.get((line, product)) }

pub fn Pool.line_total(self, line: Str) -> Count? { @total_where((it, _) => it == line) }
pub fn Pool.product_total(self, product: Str) -> Count? { @total_where((_, it) => it == product) }

fn Pool.total_where(self, is_wanted: fn(Str, Str) -> Bool) -> Count? {
  var total: Count? = none
  for key, count in @cells {
    if is_wanted(key.0, key.1) { total = count.plus(total) }
  }

  total
}
