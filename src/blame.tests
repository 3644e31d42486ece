import ./counts { Count }
import ./fairness { compare }
import ./helpers/pools {
  Figures, Grid, Pieces, busy_lines, common_multiple, is_exactly, model_outputs, names, pool_of,
  pool_of_grid, pool_with_figures,
}
import ./reversals { reversed_pairs }

const products: List<Text> = ["Bowls", "Mugs", "Teapots", "Vases"]

// Returns why North looks worse than South although it's better, or none if they don't reverse.
fn cause_in(rows: [(Str, Str, Int, Int)]) -> Cause? {
  pool = pool_of(rows)
  standings = compare(pool, ["North", "South"], products).standings
  pairs = reversed_pairs(standings)
  if pairs.is_empty() { return none }
  expect pairs == [(0, 1)]
  cause(pool, products, standings[0], standings[1])
}

// These are the kidney stone figures of Charig and others (1986), the textbook case.
test "a line that's better at everything looks worse for having more of the difficult product" {
  found = cause_in([
    ("North", "Mugs", 87, 6), ("North", "Teapots", 263, 71),
    ("South", "Mugs", 270, 36), ("South", "Teapots", 80, 25),
  ]) else never
  expect found.culprit.product == "Teapots" and is_exactly(found.culprit.rate, 71, 263)
  expect is_exactly(found.culprit.better_share, 263, 350) and is_exactly(found.easier_rate, 6, 87)
}

test "the hardest product isn't blamed if both lines had nearly as much of it" {
  found = cause_in([
    ("North", "Mugs", 90, 0), ("North", "Teapots", 700, 35), ("North", "Vases", 210, 80),
    ("South", "Mugs", 700, 7), ("South", "Teapots", 100, 6), ("South", "Vases", 200, 82),
  ])
  expect found?.culprit.product == "Teapots"
}

test "an easy product isn't blamed, however much more of it the better line had" {
  found = cause_in([
    ("North", "Bowls", 700, 35), ("North", "Mugs", 100, 5), ("North", "Teapots", 200, 40),
    ("South", "Bowls", 100, 6), ("South", "Mugs", 800, 44), ("South", "Teapots", 100, 22),
  ])
  expect found?.culprit.product == "Teapots"
}

test "a product that the better line made without a fault isn't blamed, however the other did" {
  found = cause_in([
    ("North", "Mugs", 10, 0), ("North", "Teapots", 50, 0), ("North", "Vases", 40, 6),
    ("South", "Mugs", 800, 8), ("South", "Teapots", 100, 30), ("South", "Vases", 100, 16),
  ])
  expect found?.culprit.product == "Vases"
}

test "a product that's left out of the fair comparison can be to blame" {
  found =
    cause_in([("North", "Mugs", 100, 1), ("North", "Vases", 100, 30), ("South", "Mugs", 100, 2)])
  expect found?.culprit.product == "Vases" and is_exactly(found?.easier_rate, 1, 100)
}

test "work that the better line never had is taken at the other's rate, and not as faultless" {
  found =
    cause_in([("North", "Vases", 100, 10), ("South", "Vases", 100, 12), ("South", "Mugs", 100, 2)])
  expect found?.culprit.product == "Vases" and is_exactly(found?.easier_rate, 2, 100)
}

test "lines that had the same mix aren't said to have had harder work" {
  found = cause_in([
    ("North", "Mugs", 100, 1), ("North", "Teapots", 100, 20),
    ("South", "Mugs", 100, 5), ("South", "Teapots", 100, 10),
    ("East", "Mugs", 5000, 100),
  ]) else never
  expect found.culprit.product == "Teapots" and found.easier_rate is none
}

test "one more piece of a harder product doesn't take the blame from one that was made badly" {
  found = cause_in([
    ("North", "Mugs", 100, 1), ("North", "Teapots", 101, 2), ("North", "Vases", 100, 30),
    ("South", "Mugs", 101, 3), ("South", "Teapots", 100, 4), ("South", "Vases", 100, 10),
    ("East", "Mugs", 5000, 100),
  ]) else never
  expect found.culprit.product == "Vases" and found.easier_rate is none
}

test "the product that was made worst is named, even if the better line had little of it" {
  found = cause_in([
    ("North", "Mugs", 3, 2), ("North", "Teapots", 10, 5), ("North", "Vases", 1, 0),
    ("South", "Mugs", 10, 5), ("South", "Teapots", 11, 5), ("South", "Vases", 6, 3),
  ]) else never
  expect found.culprit.product == "Mugs" and found.easier_rate is none
}

// ## Generated workshops

test "each reversed pair has a cause that's true of it" (grid: Grid) {
  (pool, lines) = (pool_of_grid(grid), busy_lines(grid))
  standings = compare(pool, lines.map(line => names[line]), names).standings
  for (i, j) in reversed_pairs(standings) {
    (a, b) = (lines[i], lines[j])
    (size_a, size_b) = (grid[a].sum(it => it.size()), grid[b].sum(it => it.size()))
    Cause { culprit, easier_rate } = cause(pool, names, standings[i], standings[j])
    product = names.find(culprit.product) else never
    (ours, theirs) = (grid[a][product], grid[b][product])
    if easier_rate is some(rate) {
      expect is_mostly_the_work(grid[a], grid[b])
      expect ours.size() * size_b > theirs.size() * size_a
      expect rate.is_below(culprit.rate)
    } else {
      expect ours.bad * theirs.size() > theirs.bad * ours.size()
    }
  }
}

// The faults that `maker` would have had in `work`, times `common_multiple`. Where it has no rate
// of its own, it's taken to do just as well.
fn faults_if_made_by(maker: [Pieces], work: [Pieces]) -> Int {
  [0, 1, 2].sum(product => {
    sample = if maker[product].size() > 0 { maker[product] } else { work[product] }
    if sample.size() == 0 {
      0
    } else {
      common_multiple / sample.size() * sample.bad * work[product].size()
    }
  })
}

// Whether the other line would have lost at least half of its raw lead, had it been given our work.
fn is_mostly_the_work(ours: [Pieces], theirs: [Pieces]) -> Bool {
  // Each of these is a rate, times both lines' pieces and `common_multiple`.
  our_raw = faults_if_made_by(ours, ours) * theirs.sum(it => it.size())
  their_raw = faults_if_made_by(theirs, theirs) * ours.sum(it => it.size())
  theirs_with_our_work = faults_if_made_by(theirs, ours) * theirs.sum(it => it.size())
  2 * (theirs_with_our_work - their_raw) >= our_raw - their_raw
}

test "harder work is the reason only if it would have cost the other line at least half the gap" (
  grid: Grid,
) {
  (pool, lines) = (pool_of_grid(grid), busy_lines(grid))
  standings = compare(pool, lines.map(line => names[line]), names).standings
  for i, a in lines {
    for j, b in lines {
      (ours, theirs) = (standings[i].count, standings[j].count)
      if ours.faulty * theirs.examined <= theirs.faulty * ours.examined { continue }

      is_excused = cause(pool, names, standings[i], standings[j]).easier_rate is not none
      if is_excused { expect is_mostly_the_work(grid[a], grid[b]) }

      // Nothing but harder work can put a line behind if it's worse at no product.
      is_worse_at_some = [0, 1, 2].any(
        it => grid[a][it].bad * grid[b][it].size() > grid[b][it].bad * grid[a][it].size()
      )
      expect is_excused or is_worse_at_some
    }
  }
}

// What each harder product added to our raw rate, and then the raw gap, all on one scale.
fn costs_and_gap(ours: [Pieces], theirs: [Pieces]) -> (List<Int>, Int) {
  (our_size, their_size) = (ours.sum(it => it.size()), theirs.sum(it => it.size()))
  extra = [0, 1, 2].map(it => ours[it].size() * their_size - theirs[it].size() * our_size)
  rates = [0, 1, 2].map(it => {
    sample = if ours[it].size() > 0 { ours[it] } else { theirs[it] }
    if sample.size() == 0 { 0 } else { common_multiple / sample.size() * sample.bad }
  })

  easier = [0, 1, 2].filter(it => extra[it] < 0)
  (share, faults) = (easier.sum(it => -extra[it]), easier.sum(it => -extra[it] * rates[it]))
  costs = [0, 1, 2].map(it => max(extra[it], 0) * max(rates[it] * share - faults, 0))
  gap = ours.sum(it => it.bad) * their_size - theirs.sum(it => it.bad) * our_size
  (costs, gap * common_multiple * max(share, 1))
}

// What doing worse at each product added to our raw rate, all on one scale.
fn shortfalls(ours: [Pieces], theirs: [Pieces]) -> List<Int> {
  [0, 1, 2].map(it => {
    if theirs[it].size() == 0 { return 0 }
    common_multiple * ours[it].bad
      - common_multiple / theirs[it].size() * theirs[it].bad * ours[it].size()
  })
}

test "the reason and the product match a plain model, which weighs the harder work" (grid: Grid) {
  (pool, lines) = (pool_of_grid(grid), busy_lines(grid))
  standings = compare(pool, lines.map(line => names[line]), names).standings
  for i, a in lines {
    for j, b in lines {
      (costs, gap) = costs_and_gap(grid[a], grid[b])
      if gap <= 0 { continue }

      is_harder = is_mostly_the_work(grid[a], grid[b]) and 2 * costs.sum() >= gap
      added = if is_harder { costs } else { shortfalls(grid[a], grid[b]) }
      found = cause(pool, names, standings[i], standings[j])
      expect (found.easier_rate is not none) == is_harder
      expect names.find(found.culprit.product) == added.find_where(it => it == added.max())
    }
  }
}

// If a line had examined all of its output, and found the same rates, that would be its raw rate,
// its shares and its faults by pieces examined.
test "by pieces made, the product to blame is as if every checked output had been examined whole" (
  grid: Grid,
  figures: Figures,
) {
  (pool, lines) = (pool_with_figures(grid, figures), busy_lines(grid))
  var whole = Pool()
  for line in lines {
    for product, output in model_outputs(grid, figures, line) {
      sample = grid[line][product]
      if sample.size() == 0 { continue }
      examined = output * common_multiple
      faulty = examined / sample.size() * sample.bad
      whole.add(names[line], names[product], Count { examined, faulty })
    }
  }

  by_made = compare(pool, lines.map(line => names[line]), names).standings
  by_whole = compare(whole, lines.map(line => names[line]), names).standings
  for i in 0..lines.size {
    for j in 0..lines.size {
      if not by_whole[j].raw.is_below(by_whole[i].raw) { continue }
      found = cause(pool, names, by_made[i], by_made[j])
      expected = cause(whole, names, by_whole[i], by_whole[j])
      expect found.culprit.product == expected.culprit.product
      expect found.culprit.better_share.to_float() == expected.culprit.better_share.to_float()
      expect found.culprit.worse_share.to_float() == expected.culprit.worse_share.to_float()
      expect found.easier_rate?.to_float() == expected.easier_rate?.to_float()
    }
  }
}
