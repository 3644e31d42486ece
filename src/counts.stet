// Counts of pieces that were made, examined and faulty.
import ./fractions { Fraction }
import ./ratios { Ratio }

// There's no Count of no pieces. What wasn't checked is none, so it can't pass for faultless.
pub data Count { examined: Int, faulty: Int } where examined >= 1 and 0 <= faulty <= examined

// Either number of a Count, so that one claim can cover both.
pub spec type Measure = examined | faulty

pub spec fn Measure.of(self, count: Count?) -> Int {
  match self {
    :examined => count?.examined else 0
    :faulty => count?.faulty else 0
  }
}

pub fn Count.plus(self, other: Count?) -> Count {
  claim every measure: Measure { measure.of(result) == measure.of(self) + measure.of(other) }

  more = other else return self
  Count { examined: @examined + more.examined, faulty: @faulty + more.faulty }
}

pub spec fn Count.ratio(self) -> Ratio { Ratio(@faulty, @examined) }

pub fn Count.rate(self) -> Fraction {
  claim result.value() == @ratio()

  Fraction(@faulty, @examined)
}

// The names of a line and a product.
pub type Cell = (Text, Text)

// Everyone's counts, and the figures, added up for each line and product. To compare by pieces
// examined, leave the figures out, and each output is then the pieces that were examined.
pub type Pool {
  pub readonly cells: Map<Cell, Count> = Map(),
  pub readonly made: Map<Cell, Int> = Map(),
}

pub fn Pool.new() -> Pool { Pool {} }

pub fn Pool.add(edit self, line: Text, product: Text, count: Count) {
  claim every key: Cell, measure: Measure {
    added = if key == (line, product) { measure.of(count) } else { 0 }
    measure.of(@cells.get(key)) == measure.of((old @cells).get(key)) + added
  }

  @cells[(line, product)] = count.plus(@get(line, product))
}

pub fn Pool.add_made(edit self, line: Text, product: Text, pieces: Int) {
  claim every key: Cell {
    @made_of(key) == (old self).made_of(key) + if key == (line, product) { pieces } else { 0 }
  }

  @made.get_or_insert((line, product), 0) += pieces
}

pub fn Pool.get(self, line: Text, product: Text) -> Count? { @cells.get((line, product)) }

pub spec fn Pool.has_line(self, line: Str) -> Bool {
  any cell, _ in @cells { cell.0 == line }
}

pub spec fn Pool.has_product(self, product: Str) -> Bool {
  any cell, _ in @cells { cell.1 == product }
}

pub spec fn Pool.has_only(self, products: [Text]) -> Bool {
  every cell, _ in @cells { products.has(cell.1) }
}

pub spec fn Pool.is_line_total(self, line: Str, total: Count?) -> Bool {
  every measure: Measure {
    measure.of(total) == @sum_where(measure, (it, _) => it == line)
  }
}

pub spec fn Pool.is_product_total(self, product: Str, total: Count?) -> Bool {
  every measure: Measure {
    measure.of(total) == @sum_where(measure, (_, it) => it == product)
  }
}

pub spec fn Pool.sum_where(self, measure: Measure, is_wanted: fn(Str, Str) -> Bool) -> Int {
  @cells.entry_list()
    .sum(cell => if is_wanted(cell.key.0, cell.key.1) { measure.of(cell.value) } else { 0 })
}

pub fn Pool.line_total(self, line: Str) -> Count? {
  claim @is_line_total(line, result)
  claim (result is not none) == @has_line(line)

  @total_where((it, _) => it == line)
}

pub fn Pool.product_total(self, product: Str) -> Count? {
  claim @is_product_total(product, result)
  claim (result is not none) == @has_product(product)

  @total_where((_, it) => it == product)
}

fn Pool.total_where(self, is_wanted: fn(Str, Str) -> Bool) -> Count? {
  var total: Count? = none
  for key, count in @cells {
    if is_wanted(key.0, key.1) { total = count.plus(total) }
  }

  total
}

// ## Output

pub type Output = Int where it >= 1

pub spec fn Pool.made_of(self, cell: Cell) -> Int { @made.get(cell) else 0 }
pub spec fn Pool.examined_of(self, cell: Cell) -> Int { Measure.examined.of(@cells.get(cell)) }
pub spec fn Pool.output_of(self, cell: Cell) -> Int { max(@made_of(cell), @examined_of(cell)) }

pub spec fn Pool.checked_output_of(self, cell: Cell) -> Int {
  if @cells.has(cell) { @output_of(cell) } else { 0 }
}

// The faults in a checked output, at the rate that was found in it. There's no rate for one that
// wasn't checked, so that adds neither faults nor, in `checked_output_of`, pieces.
pub spec fn Pool.faults_of(self, cell: Cell) -> Ratio {
  claim if @cells.get(cell) is some(count) {
    result.equals(count.ratio().times(Ratio(@output_of(cell), 1)))
  }

  count = @cells.get(cell) else return Ratio(0, 1)
  if @output_of(cell) == count.examined { return Ratio(count.faulty, 1) }
  Ratio(count.faulty * @output_of(cell), count.examined)
}

// A total of outputs, checked or not, is the pieces that were examined and those that weren't.
pub spec fn Pool.output_where(self, is_wanted: fn(Str, Str) -> Bool) -> Int {
  @sum_where(:examined, is_wanted) + @unexamined_sum_where(is_wanted)
}

pub spec fn Pool.unexamined_sum_where(self, is_wanted: fn(Str, Str) -> Bool) -> Int {
  @made.entry_list().sum(it => {
    if is_wanted(it.key.0, it.key.1) { max(it.value - @examined_of(it.key), 0) } else { 0 }
  })
}

// So it is if there are no figures, or if they're just the pieces examined.
pub spec fn Pool.outputs_are_examined(self) -> Bool {
  every cell: Cell { @output_of(cell) == @examined_of(cell) }
}

// A line's output of a product that was checked on it.
pub data Checked { count: Count, output: Output }

pub fn Pool.checked(self, line: Text, product: Text) -> Checked? {
  claim result?.count == @cells.get((line, product))
  claim (result?.output else 0) == @checked_output_of((line, product))

  cell = (line, product)
  count = try @cells.get(cell)
  Checked { count, output: max(@made.get(cell) else 0, count.examined) }
}

pub fn Checked.faults(self) -> Fraction {
  // A whole number keeps the sum of many short, which makes comparing by pieces examined quicker.
  if @output == @count.examined { return Fraction(@count.faulty, 1) }
  @count.rate().times(Fraction(@output, 1))
}

pub fn Pool.has_figure_above_zero(self, product: Str) -> Bool {
  @made.any((cell, made) => cell.1 == product and made > 0)
}

pub fn Pool.unexamined_on_line(self, line: Str) -> Int {
  claim result == @unexamined_sum_where((it, _) => it == line)

  @unexamined_total_where((it, _) => it == line)
}

pub fn Pool.unexamined_of_product(self, product: Str) -> Int {
  claim result == @unexamined_sum_where((_, it) => it == product)

  @unexamined_total_where((_, it) => it == product)
}

fn Pool.unexamined_total_where(self, is_wanted: fn(Str, Str) -> Bool) -> Int {
  var total = 0
  for cell, made in @made {
    if is_wanted(cell.0, cell.1) { total += max(made - (@cells.get(cell)?.examined else 0), 0) }
  }

  total
}
