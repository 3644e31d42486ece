// Pools the tallies and the figures of some weeks, and compares the lines for the page.
part comparison_rules

import fields
import extra/text_order
import server/backend { Now, ServerZone, User }
import ../share/calendar { Week }
import ./access
import ./catalog
import ./counts { Cell, Count, Pool }
import ./explanations { Reversal }
import ./fairness { Portion }
import ./figures
import ./fractions
import ./periods { Basis, IncompleteWeek, Period, WeekCount }
import ./pooling
import ./ranking { LineRates }
import ./state { State }
import ./weeks

pub type LineStatus = compared | set_aside | unchecked
pub data LineChoice { key id: Text, name: Text, status: LineStatus }

// `unchecked_on` has the compared lines with no tally of it, and `not_made_on` those of them whose
// figures say that they made none. `made_unchecked_on` has any line that has output and no tally.
pub data LeftOut {
  key product: Text,
  unchecked_on: List<Text>,
  not_made_on: List<Text>,
  made_unchecked_on: List<Text>,
}

pub data LineOutput { pieces: Int, is_more_examined_than_made: Bool }

// `total`, its `rate` and `output` are for the whole workshop. `by_line` and `outputs` follow the
// overview's `lines`, and a line's output is none if it has no figure that counts.
pub data ProductCounts {
  product: Text,
  product_id: Text,
  is_in_mix: Bool,
  total: Count?,
  rate: F64?,
  output: Int,
  by_line: List<Count?>,
  outputs: List<LineOutput?>,
}

pub ProductCounts is fields.Fields

// `lines` has those that are compared, with the best first.
pub data Overview {
  period: Period,
  basis: Basis,
  incomplete: List<IncompleteWeek>,
  choices: List<LineChoice>,
  lines: List<LineRates>,
  mix: List<Portion>,
  left_out: List<LeftOut>,
  reversals: List<Reversal>,
  products: List<ProductCounts>,
}

// The period ends with the week `through`, or else the current one. `set_aside` has the ids of the
// lines that aren't to be compared.
export query overview(
  user: User,
  db: State,
  now: Now,
  zone: ServerZone,
  through: Week?,
  week_count: WeekCount,
  set_aside: List<Text>,
  basis: Basis = :examined,
) -> Overview {
  spec chosen = periods.weeks_ending(through else weeks.current(now, zone), week_count)
  spec pooled = pool_by(basis, db, user, periods.counted_weeks(basis, db, user, chosen))
  claim succeeds and every week: Week { result.period.has(week) == chosen.has(week) }

  // If the period looks final, each week that has begun is closed, so its tallies can't change.
  claim succeeds
    and if result.period.open_weeks == 0 {
      every week in chosen { week > weeks.current(now, zone) or not db.is_open(week) }
    }

  claim succeeds
    and result.basis == basis
    and periods.are_incomplete_weeks(result.incomplete, basis, db, chosen)
  claim succeeds and are_line_choices(result.choices, db, pooled, set_aside)
  claim succeeds and are_product_names(result.product_names(), db, pooled)
  claim succeeds and every row in result.products {
    catalog.listed(db, :product, row.product_id)?.name == row.product
  }

  claim succeeds and result.has_comparison_of(pooled) and result.has_counts_of(pooled)
  claim succeeds and result.overstates_nothing(pooled)
  claim succeeds and if catalog.has_unique_names(db) { result.repeats_nothing() }
  claim succeeds and if basis is :examined { pooled.outputs_are_examined() }
  claim succeeds and if pooled.outputs_are_examined() { result.goes_by_counts() }

  this_week = weeks.current(now, zone)
  covered = periods.weeks_ending(through else this_week, week_count)
  counted = periods.counted_weeks(basis, db, user, covered)
  pool = pool_by(basis, db, user, counted)
  overview_of(
    periods.period_of(db, covered, this_week),
    basis,
    covered
      .filter(week => not counted.has(week))
      .map(week => periods.incomplete_week(db, user, week)),
    pool,
    line_choices(db, pool, set_aside),
    product_ids(db, pool),
  )
}

fn pool_by(basis: Basis, db: State, user: User, counted: [Week]) -> Pool {
  proved require counted.all_distinct(week => week)
  claim pooling.is_pool_of(result, db, counted) and pooling.has_only_listed(result, db)
  claim if basis is :made {
    pooling.has_figures_of(result, db, counted)
  } else {
    result.made.is_empty()
  }

  var pool = pooling.pool_of_weeks(db, user, counted)
  if basis is :made { pooling.add_figures(edit pool, db, counted) }
  pool
}

fn overview_of(
  period: Period,
  basis: Basis,
  incomplete: [IncompleteWeek],
  pool: Pool,
  choices: [LineChoice],
  ids: Map<Text, Text>,
) -> Overview {
  proved require pool.has_only(ids.keys())
  claim result.basis == basis and result.incomplete == incomplete
  claim result.period == period and result.choices == choices
  claim result.product_names() == ids.keys()
  claim every row in result.products { ids.get(row.product) == row.product_id }
  claim result.has_comparison_of(pool)
  claim result.has_counts_of(pool)
  claim result.overstates_nothing(pool)
  claim if choices.all_distinct(it => it.name) { result.repeats_nothing() }
  claim if pool.outputs_are_examined() { result.goes_by_counts() }

  lines = choices.filter(it => it.status is :compared).map(it => it.name)
  products = ids.keys()
  prove products.all_distinct(it => it)
  found = fairness.compare(pool, lines, products)
  prove if choices.all_distinct(it => it.name) { lines.all_distinct(it => it) }
  prove if lines.all_distinct(it => it) { found.standings.all_distinct(it => it.line) }

  prove if pool.outputs_are_examined() {
    every it in found.standings { it.raw.value() == it.count.ratio() }
  } by {
    fairness.raw_rates_are_counted(pool, products, found.standings)
  }

  prove if pool.outputs_are_examined() {
    every it in found.mix {
      pool.unexamined_sum_where((_, name) => name == it.product) == 0
    }
  }

  prove every it in found.standings {
    is_mostly_left_out(pool, it.line, found.mix)
      == (2 * it.coverage.value().top < it.coverage.value().bottom)
  }

  best_first = ranking.ranked(found.standings)
  sent = Overview {
    period,
    basis,
    incomplete,
    choices,
    lines: best_first,
    mix: found.mix,
    left_out: found.left_out.map(product => left_out(pool, lines, product)),
    reversals: explanations.all_reversals(pool, products, found),
    products: products.map(
      product => product_counts(pool, product, ids[product], best_first, found.mix)
    ),
  }

  prove sent.compared_lines() == lines and sent.product_names() == products
  sent
}

// A line with no tallies isn't compared, since it would leave the rest no product in common.
fn line_choices(db: State, pool: Pool, set_aside: [Text]) -> List<LineChoice> {
  claim are_line_choices(result, db, pool, set_aside)
  claim if catalog.has_unique_names(db) { result.all_distinct(it => it.name) }

  var choices = List<LineChoice>()
  for line in catalog.entries(db, :line) {
    has_tallies = pool.line_total(line.name) is not none
    if line.is_retired and not has_tallies { continue }
    choices.push(LineChoice {
      id: line.id,
      name: line.name,
      status: line_status(has_tallies, set_aside.has(line.id)),
    })
  }

  choices
}

table line_status(has_tallies: Bool, is_set_aside: Bool) -> LineStatus {
  false | _     => :unchecked
  true  | true  => :set_aside
  true  | false => :compared
}

// The table's products, by name. A raw rate adds up the pool's counts name by name, so it relies on
// each coming once, as a map's keys do.
fn product_ids(db: State, pool: Pool) -> Map<Text, Text> {
  claim are_product_names(result.keys(), db, pool)
  claim every name, id in result { catalog.listed(db, :product, id)?.name == name }
  claim if pooling.has_only_listed(pool, db) { pool.has_only(result.keys()) }

  shown = catalog.entries(db, :product).filter(
    it => not it.is_retired
      or pool.product_total(it.name) is not none
      or pool.has_figure_above_zero(it.name)
  )
  prove are_product_names(shown.map(it => Text(it.name)), db, pool)
  ids = Map.of(shown, it => (Text(it.name), it.id))
  prove every name: Text {
    ids.keys().has(name) == shown.map(it => Text(it.name)).has(name)
  }

  ids
}

fn left_out(pool: Pool, lines: [Text], product: Text) -> LeftOut {
  claim result.product == product and result.is_true_of(pool, lines)

  unchecked_on = lines.filter(line => pool.get(line, product) is none)
  not_made_on = unchecked_on.filter(line => pool.made.get((line, product)) == 0)
  LeftOut { product, unchecked_on, not_made_on, made_unchecked_on: unchecked_makers(pool, product) }
}

fn unchecked_makers(pool: Pool, product: Text) -> List<Text> {
  claim every line: Text { result.has(line) == is_made_unchecked(pool, (line, product)) }

  var lines = List<Text>()
  for cell, made in pool.made {
    invariant every line: Text {
      lines.has(line)
        == (is_made_unchecked(pool, (line, product)) and not _rest.has((line, product)))
    }

    if cell.1 == product and made > 0 and not pool.cells.has(cell) { lines.push(cell.0) }
  }

  text_order.sort_by(edit lines, line => line)
  lines
}

fn product_counts(
  pool: Pool,
  product: Text,
  product_id: Text,
  lines: [LineRates],
  mix: [Portion],
) -> ProductCounts {
  claim result.product == product and result.product_id == product_id
  claim result.is_true_of(pool, lines, mix)

  total = pool.product_total(product)
  ProductCounts {
    product,
    product_id,
    is_in_mix: mix.any(portion => portion.product == product),
    total,
    rate: total?.rate().to_float(),
    output: (total?.examined else 0) + pool.unexamined_of_product(product),
    by_line: lines.map(line => pool.get(line.name, product)),
    outputs: lines.map(line => line_output(pool, (line.name, product))),
  }
}

fn line_output(pool: Pool, cell: Cell) -> LineOutput? {
  claim is_output_of(result, pool, cell)

  made = try pool.made.get(cell)
  examined = pool.cells.get(cell)?.examined else 0
  LineOutput { pieces: max(made, examined), is_more_examined_than_made: examined > made }
}
