// Counts of examined and faulty pieces.
import ./fractions { Fraction }
import ./ratios { Ratio }

// There's no Count of no pieces. What wasn't checked is none, so it can't pass for faultless.
pub data Count { examined: Int, faulty: Int } where examined >= 1 and 0 <= faulty <= examined

// Either number of a Count, so that one claim can cover both.
pub spec type Measure = examined | faulty

pub spec fn Measure.of(self, count: Count?) -> Int {
  match self {
    :examined => count?.examined else 0
    :faulty => count?.faulty else 0
  }
}

pub fn Count.plus(self, other: Count?) -> Count {
  claim every measure: Measure { measure.of(result) == measure.of(self) + measure.of(other) }

  more = other else return self
  Count { examined: @examined + more.examined, faulty: @faulty + more.faulty }
}

pub spec fn Count.ratio(self) -> Ratio { Ratio(@faulty, @examined) }

pub fn Count.rate(self) -> Fraction {
  claim result.value() == @ratio()

  Fraction(@faulty, @examined)
}

// The names of a line and a product.
pub type Cell = (Text, Text)

// Everyone's counts, added up for each line and product.
pub type Pool { pub readonly cells: Map<Cell, Count> = Map() }

pub fn Pool.new() -> Pool { Pool {} }

pub fn Pool.add(edit self, line: Text, product: Text, count: Count) {
  claim every key: Cell, measure: Measure {
    added = if key == (line, product) { measure.of(count) } else { 0 }
    measure.of(@cells.get(key)) == measure.of((old @cells).get(key)) + added
  }

  @cells[(line, product)] = count.plus(@get(line, product))
}

pub fn Pool.get(self, line: Text, product: Text) -> Count? { @cells.get((line, product)) }

pub spec fn Pool.has_line(self, line: Str) -> Bool {
  any cell, _ in @cells { cell.0 == line }
}

pub spec fn Pool.has_product(self, product: Str) -> Bool {
  any cell, _ in @cells { cell.1 == product }
}

pub spec fn Pool.has_only(self, products: [Text]) -> Bool {
  every cell, _ in @cells { products.has(cell.1) }
}

pub spec fn Pool.is_line_total(self, line: Str, total: Count?) -> Bool {
  every measure: Measure {
    measure.of(total) == @sum_where(measure, (it, _) => it == line)
  }
}

pub spec fn Pool.is_product_total(self, product: Str, total: Count?) -> Bool {
  every measure: Measure {
    measure.of(total) == @sum_where(measure, (_, it) => it == product)
  }
}

pub spec fn Pool.sum_where(self, measure: Measure, is_wanted: fn(Str, Str) -> Bool) -> Int {
  @cells.entry_list()
    .sum(cell => if is_wanted(cell.key.0, cell.key.1) { measure.of(cell.value) } else { 0 })
}

pub fn Pool.line_total(self, line: Str) -> Count? {
  claim @is_line_total(line, result)
  claim (result is not none) == @has_line(line)

  @total_where((it, _) => it == line)
}

pub fn Pool.product_total(self, product: Str) -> Count? {
  claim @is_product_total(product, result)
  claim (result is not none) == @has_product(product)

  @total_where((_, it) => it == product)
}

fn Pool.total_where(self, is_wanted: fn(Str, Str) -> Bool) -> Count? {
  var total: Count? = none
  for key, count in @cells {
    if is_wanted(key.0, key.1) { total = count.plus(total) }
  }

  total
}
