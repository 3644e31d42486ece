import ./fairness { compare }
import ./helpers/pools { Grid, busy_lines, model_rate, names, pool_of, pool_of_grid }

fn pairs_in(rows: [(Str, Str, Int, Int)]) -> List<(Int, Int)> {
  reversed_pairs(compare(pool_of(rows), ["North", "South"], ["Mugs", "Teapots"]).standings)
}

test "a tie in either order isn't a reversal" {
  // The mix is half and half, so the fair rates tie, though 0.1 + 0.2 isn't 0.3 in floats.
  expect pairs_in([
    ("North", "Mugs", 10, 0), ("North", "Teapots", 90, 27),
    ("South", "Mugs", 90, 9), ("South", "Teapots", 10, 2),
  ]) == []
  expect pairs_in([
    ("North", "Mugs", 10, 0), ("North", "Teapots", 90, 11),
    ("South", "Mugs", 90, 9), ("South", "Teapots", 10, 2),
  ]) == []
}

test "the pairs match a plain model" (grid: Grid) {
  (pool, lines) = (pool_of_grid(grid), busy_lines(grid))
  standings = compare(pool, lines.map(line => names[line]), names).standings
  pairs = reversed_pairs(standings)
  for i, a in lines {
    for j, b in lines {
      (size_a, size_b) = (grid[a].sum(it => it.size()), grid[b].sum(it => it.size()))
      is_expected = grid[a].sum(it => it.bad) * size_b > grid[b].sum(it => it.bad) * size_a
        and model_rate(grid, lines, a).0 < model_rate(grid, lines, b).0
      expect pairs.count(pair => pair == (i, j)) == if is_expected { 1 } else { 0 }
    }
  }
}
