// Pools the tallies and the figures of some weeks, and compares the lines for the page.
part comparison_rules

import server/backend { Now, ServerZone, User }
import ../share/calendar { Week }
import ./catalog
import ./counts { Pool }
import ./explanations { Reversal }
import ./fairness { Portion }
import ./fractions
import ./left_out { LeftOut }
import ./line_choices { LineChoice }
import ./periods { Basis, IncompleteWeek, Period, WeekCount }
import ./pooling
import ./product_rows { ProductCounts }
import ./ranking { LineRates }
import ./state { State }
import ./weeks

// `lines` has those that are compared, with the best first.
pub data Overview {
  period: Period,
  basis: Basis,
  incomplete: List<IncompleteWeek>,
  choices: List<LineChoice>,
  lines: List<LineRates>,
  mix: List<Portion>,
  left_out: List<LeftOut>,
  reversals: List<Reversal>,
  products: List<ProductCounts>,
}

// The period ends with the week `through`, or else the current one. `set_aside` has the ids of the
// lines that aren't to be compared.
export query overview(
  user: User,
  db: State,
  now: Now,
  zone: ServerZone,
  through: Week?,
  week_count: WeekCount,
  set_aside: List<Text>,
  basis: Basis = :examined,
) -> Overview {
  spec chosen = periods.weeks_ending(through else weeks.current(now, zone), week_count)
  spec pooled = pool_by(basis, db, user, periods.counted_weeks(basis, db, user, chosen))
  claim succeeds and every week: Week { result.period.has(week) == chosen.has(week) }

  // If the period looks final, each week that has begun is closed, so its tallies can't change.
  claim succeeds
    and if result.period.open_weeks == 0 {
      every week in chosen { week > weeks.current(now, zone) or not db.is_open(week) }
    }

  claim succeeds
    and result.basis == basis
    and periods.are_incomplete_weeks(result.incomplete, basis, db, chosen)
  claim succeeds and line_choices.are_line_choices(result.choices, db, pooled, set_aside)
  claim succeeds and product_rows.are_product_names(result.product_names(), db, pooled)
  claim succeeds and every row in result.products {
    catalog.listed(db, :product, row.product_id)?.name == row.product
  }

  claim succeeds and result.has_comparison_of(pooled) and result.has_counts_of(pooled)
  claim succeeds and result.overstates_nothing(pooled)
  claim succeeds and if catalog.has_unique_names(db) { result.repeats_nothing() }
  claim succeeds and if basis is :examined { pooled.outputs_are_examined() }
  claim succeeds and if pooled.outputs_are_examined() { result.goes_by_counts() }

  this_week = weeks.current(now, zone)
  covered = periods.weeks_ending(through else this_week, week_count)
  counted = periods.counted_weeks(basis, db, user, covered)
  pool = pool_by(basis, db, user, counted)
  overview_of(
    periods.period_of(db, covered, this_week),
    basis,
    covered
      .filter(week => not counted.has(week))
      .map(week => periods.incomplete_week(db, user, week)),
    pool,
    line_choices.offered(db, pool, set_aside),
    product_rows.product_ids(db, pool),
  )
}

fn pool_by(basis: Basis, db: State, user: User, counted: [Week]) -> Pool {
  proved require counted.all_distinct(week => week)
  claim pooling.is_pool_of(result, db, counted) and pooling.has_only_listed(result, db)
  claim if basis is :made {
    pooling.has_figures_of(result, db, counted)
  } else {
    result.made.is_empty()
  }

  var pool = pooling.pool_of_weeks(db, user, counted)
  if basis is :made { pooling.add_figures(edit pool, db, counted) }
  pool
}

fn overview_of(
  period: Period,
  basis: Basis,
  incomplete: [IncompleteWeek],
  pool: Pool,
  choices: [LineChoice],
  ids: Map<Text, Text>,
) -> Overview {
  proved require pool.has_only(ids.keys())
  claim result.basis == basis and result.incomplete == incomplete
  claim result.period == period and result.choices == choices
  claim result.product_names() == ids.keys()
  claim every row in result.products { ids.get(row.product) == row.product_id }
  claim result.has_comparison_of(pool)
  claim result.has_counts_of(pool)
  claim result.overstates_nothing(pool)
  claim if choices.all_distinct(it => it.name) { result.repeats_nothing() }
  claim if pool.outputs_are_examined() { result.goes_by_counts() }

  lines = choices.filter(it => it.status is :compared).map(it => it.name)
  products = ids.keys()
  prove products.all_distinct(it => it)
  found = fairness.compare(pool, lines, products)
  prove if choices.all_distinct(it => it.name) { lines.all_distinct(it => it) }
  prove if lines.all_distinct(it => it) { found.standings.all_distinct(it => it.line) }

  prove if pool.outputs_are_examined() {
    every it in found.standings { it.raw.value() == it.count.ratio() }
  } by {
    fairness.raw_rates_are_counted(pool, products, found.standings)
  }

  prove if pool.outputs_are_examined() {
    every it in found.mix {
      pool.unexamined_sum_where((_, name) => name == it.product) == 0
    }
  }

  prove every it in found.standings {
    is_mostly_left_out(pool, it.line, found.mix)
      == (2 * it.coverage.value().top < it.coverage.value().bottom)
  }

  best_first = ranking.ranked(found.standings)
  sent = Overview {
    period,
    basis,
    incomplete,
    choices,
    lines: best_first,
    mix: found.mix,
    left_out: found.left_out.map(product => left_out.explained(pool, lines, product)),
    reversals: explanations.all_reversals(pool, products, found),
    products: products.map(
      product => product_rows.product_counts(pool, product, ids[product], best_first, found.mix)
    ),
  }

  prove sent.compared_lines() == lines and sent.product_names() == products
  sent
}
