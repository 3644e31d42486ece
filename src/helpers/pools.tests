// Builds pools for the tests of the pure comparison, and has the plain models that they share.
import ../counts { Count, Pool }
import ../fractions { Fraction }

// Each row has a line, a product, and the pieces that were examined and faulty.
pub fn pool_of(rows: [(Str, Str, Int, Int)]) -> Pool {
  var pool = Pool()
  for (line, product, examined, faulty) in rows {
    pool.add(line, product, Count { examined, faulty })
  }

  pool
}

pub fn is_exactly(rate: Fraction?, top: Int, bottom: Int) -> Bool {
  rate is some(found) and found.top.mul_int(bottom) == found.bottom.mul_int(top)
}

// ## Generated workshops

type Few = Int where 0 <= it <= 6

// One line's pieces of one product. If there are none, it wasn't checked.
pub data Pieces { good: Few, bad: Few }

// Three lines, each with three products.
pub type Grid = [[Pieces; 3]; 3]

pub const names: List<Text> = ["0", "1", "2"]

pub fn Pieces.size(self) -> Int { @good + @bad }

// Each piece is reported by itself, so that adding up is tested too.
pub fn pool_of_grid(grid: Grid) -> Pool {
  var pool = Pool()
  for line, row in grid {
    for product, pieces in row {
      for piece in 0..pieces.size() {
        pool.add("{line}", "{product}", Count {
          examined: 1,
          faulty: if piece < pieces.bad { 1 } else { 0 },
        })
      }
    }
  }

  pool
}

pub fn busy_lines(grid: Grid) -> List<Int> {
  [0, 1, 2].filter(line => grid[line].any(pieces => pieces.size() > 0))
}

// The figures that go with a Grid. They're often more than was examined, and sometimes fewer.
type Made = Int where 0 <= it <= 30
pub type Figures = [[Made; 3]; 3]

pub fn pool_with_figures(grid: Grid, figures: Figures) -> Pool {
  var pool = pool_of_grid(grid)
  for line, row in figures {
    for product, made in row { pool.add_made("{line}", "{product}", made) }
  }

  pool
}

// ## Plain models

// Every number of pieces from 1 to 12 divides this, so the model needs no fractions.
pub const common_multiple = 27_720

// A plain model of the fair rate, as a numerator and a denominator. The denominator is the same for
// every line, and is 0 if they share no product.
pub fn model_rate(grid: Grid, compared: [Int], line: Int) -> (Int, Int) {
  var faults = 0, pieces = 0
  for product in 0..3 {
    if compared.any(other => grid[other][product].size() == 0) { continue }
    weight = grid.sum(row => row[product].size()) * common_multiple
    faults += weight / grid[line][product].size() * grid[line][product].bad
    pieces += weight
  }

  (faults, pieces)
}

pub fn model_outputs(grid: Grid, figures: Figures, line: Int) -> List<Int> {
  [0, 1, 2].map(product => max(Int(figures[line][product]), grid[line][product].size()))
}
