import ./helpers/pools {
  Figures, Grid, Pieces, busy_lines, common_multiple, is_exactly, model_outputs, model_rate, names,
  pool_of, pool_of_grid, pool_with_figures,
}

test "the mix includes the work of lines that aren't compared" {
  pool = pool_of([
    ("North", "Mugs", 100, 1),
    ("North", "Teapots", 100, 10),
    ("East", "Mugs", 800, 400),
  ])

  // Nine tenths of the workshop's pieces are mugs, so that's 0.9 × 1% + 0.1 × 10%.
  expect is_exactly(compare(pool, ["North"], ["Mugs", "Teapots"]).standings[0].fair, 19, 1000)
}

test "a product that one line lacks counts in the raw rate of the other, and in neither fair rate" {
  pool =
    pool_of([("North", "Mugs", 100, 2), ("North", "Vases", 100, 50), ("South", "Mugs", 100, 3)])
  found = compare(pool, ["North", "South"], ["Jugs", "Mugs", "Vases"])
  expect found.left_out == ["Jugs", "Vases"]
  expect found.standings[0].count == Count { examined: 200, faulty: 52 }
  expect is_exactly(found.standings[0].fair, 2, 100) and is_exactly(found.standings[1].fair, 3, 100)
}

test "lines with no product in common have no fair rate" {
  pool = pool_of([("North", "Mugs", 100, 2), ("South", "Vases", 100, 3)])
  expect compare(pool, ["North", "South"], ["Mugs", "Vases"]).standings.all(it => it.fair is none)
  expect compare(pool, [], ["Mugs", "Vases"]).mix.is_empty()
}

test "the gap that chance allows is as worked out by hand, even for a line with no faults" {
  pool = pool_of([
    ("North", "Mugs", 98, 0), ("North", "Vases", 8, 0),
    ("South", "Mugs", 98, 19), ("South", "Vases", 48, 24),
  ])
  mix = compare(pool, ["North", "South"], ["Mugs", "Vases"]).mix

  // That's 1.96 × √((7/9)² × (0.000099 + 0.0016) + (2/9)² × (0.009 + 0.005)).
  expect chance_gap(pool, ["North", "South"], mix).to_fixed(4) == "0.0813"
}

test "raw and fair rates match a plain model" (grid: Grid, is_first_compared: Bool) {
  lines = busy_lines(grid).filter(line => line > 0 or is_first_compared)
  found = compare(pool_of_grid(grid), lines.map(line => names[line]), names)
  for at, line in lines {
    Standing { count, fair, .. } = found.standings[at]
    expect count
      == Count { examined: grid[line].sum(it => it.size()), faulty: grid[line].sum(it => it.bad) }
    (faults, pieces) = model_rate(grid, lines, line)
    expect if pieces == 0 { fair is none } else { is_exactly(fair, faults, pieces) }
  }
}

// ## By pieces made

// Each row has a line, a product, and the pieces that were made.
fn with_figures(take pool: Pool, rows: [(Str, Str, Int)]) -> Pool {
  var whole = pool
  for (line, product, made) in rows { whole.add_made(line, product, made) }
  whole
}

test "chance goes by the pieces examined, with the weights of those that were made" {
  counted = pool_of([
    ("North", "Mugs", 98, 0), ("North", "Vases", 8, 0),
    ("South", "Mugs", 98, 19), ("South", "Vases", 48, 24),
  ])
  pool = with_figures(counted, [("North", "Mugs", 902), ("South", "Vases", 2992)])
  mix = compare(pool, ["North", "South"], ["Mugs", "Vases"]).mix

  // That's 1.96 × √((1/4)² × (0.000099 + 0.0016) + (3/4)² × (0.009 + 0.005)).
  expect chance_gap(pool, ["North", "South"], mix).to_fixed(4) == "0.1751"
}

// A plain model of a line's rates, weighted by `weights` and with the unchecked ones skipped, as a
// numerator and a denominator.
fn model_average(rates: [Pieces], weights: [Int]) -> (Int, Int) {
  checked = [0, 1, 2].filter(product => rates[product].size() > 0)
  (
    checked.sum(it => common_multiple / rates[it].size() * rates[it].bad * weights[it]),
    checked.sum(it => common_multiple * weights[it]),
  )
}

test "by pieces made, the rates, weights and coverages match a plain model" (
  grid: Grid,
  figures: Figures,
  is_first_compared: Bool,
) {
  lines = busy_lines(grid).filter(line => line > 0 or is_first_compared)
  found = compare(pool_with_figures(grid, figures), lines.map(line => names[line]), names)
  mix = [0, 1, 2].filter(it => lines.size > 0 and lines.all(line => grid[line][it].size() > 0))
  weights = [0, 1, 2].map(product => {
    if mix.has(product) {
      [0, 1, 2].sum(it => model_outputs(grid, figures, it)[product])
    } else {
      0
    }
  })

  expect found.mix.map(it => Int(it.output)) == mix.map(product => weights[product])
  for at, line in lines {
    Standing { raw, fair, coverage, .. } = found.standings[at]
    outputs = model_outputs(grid, figures, line)
    (raw_faults, raw_pieces) = model_average(grid[line], outputs)
    expect is_exactly(raw, raw_faults, raw_pieces)
    (faults, pieces) = model_average(grid[line], weights)
    expect if mix.is_empty() { fair is none } else { is_exactly(fair, faults, pieces) }
    expect is_exactly(coverage, mix.sum(product => outputs[product]), outputs.sum())
  }
}
