// Pools the tallies of some weeks, and compares the lines for the page.
part comparison_rules

import fields
import server/backend { Now, ServerZone, User }
import ../share/calendar { Week, days_between, weeks_after }
import ./access
import ./catalog
import ./counts { Count, Pool }
import ./explanations { Reversal }
import ./fairness { Portion }
import ./pooling
import ./ranking { LineRates }
import ./state { State }
import ./weeks

pub type WeekCount = Int where 1 <= it <= 53, "Compare from 1 to 53 weeks."

// `open_weeks` counts those in which a tally could now be added, amended or withdrawn.
pub data Period { first: Week, last: Week, this_week: Week, open_weeks: Int }

pub type LineStatus = compared | set_aside | unchecked
pub data LineChoice { key id: Text, name: Text, status: LineStatus }

pub data LeftOut { key product: Text, unchecked_on: List<Text> }

// `total` and its `rate` are for the whole workshop, and `by_line` follows the overview's `lines`.
pub data ProductCounts {
  product: Text,
  is_in_mix: Bool,
  total: Count?,
  rate: F64?,
  by_line: List<Count?>,
}

pub ProductCounts is fields.Fields

// `lines` has those that are compared, with the best first.
pub data Overview {
  period: Period,
  choices: List<LineChoice>,
  lines: List<LineRates>,
  mix: List<Portion>,
  left_out: List<LeftOut>,
  reversals: List<Reversal>,
  products: List<ProductCounts>,
}

// The period ends with the week `through`, or else the current one. `set_aside` has the ids of the
// lines that aren't to be compared.
export query overview(
  user: User,
  db: State,
  now: Now,
  zone: ServerZone,
  through: Week?,
  week_count: WeekCount,
  set_aside: List<Text>,
) -> Overview {
  spec chosen = weeks_ending(through else weeks.current(now, zone), week_count)
  spec pooled = pooling.pool_of_weeks(db, user, chosen)
  claim succeeds and every week: Week { result.period.has(week) == chosen.has(week) }

  // If the period looks final, each week that has begun is closed, so its tallies can't change.
  claim succeeds
    and if result.period.open_weeks == 0 {
      every week in chosen { week > weeks.current(now, zone) or not db.is_open(week) }
    }

  claim succeeds and are_line_choices(result.choices, db, pooled, set_aside)
  claim succeeds and are_product_names(result.product_names(), db, pooled)
  claim succeeds and result.has_comparison_of(pooled) and result.has_counts_of(pooled)
  claim succeeds and result.overstates_nothing(pooled)
  claim succeeds and if catalog.has_unique_names(db) { result.repeats_nothing() }

  this_week = weeks.current(now, zone)
  covered = weeks_ending(through else this_week, week_count)
  pool = pooling.pool_of_weeks(db, user, covered)
  period = period_of(db, covered, this_week)
  overview_of(period, pool, line_choices(db, pool, set_aside), product_names(db, pool))
}

fn overview_of(period: Period, pool: Pool, choices: [LineChoice], products: [Text]) -> Overview {
  proved require pool.has_only(products)
  claim result.period == period and result.choices == choices and result.product_names() == products
  claim result.has_comparison_of(pool)
  claim result.has_counts_of(pool)
  claim result.overstates_nothing(pool)
  claim if choices.all_distinct(it => it.name) and products.all_distinct(it => it) {
    result.repeats_nothing()
  }

  lines = choices.filter(it => it.status is :compared).map(it => it.name)
  found = fairness.compare(pool, lines, products)
  prove if choices.all_distinct(it => it.name) { lines.all_distinct(it => it) }
  prove if lines.all_distinct(it => it) { found.standings.all_distinct(it => it.line) }

  best_first = ranking.ranked(found.standings)
  sent = Overview {
    period,
    choices,
    lines: best_first,
    mix: found.mix,
    left_out: found.left_out.map(product => left_out(pool, lines, product)),
    reversals: explanations.all_reversals(pool, products, found),
    products: products.map(product => product_counts(pool, product, best_first, found.mix)),
  }

  prove sent.compared_lines() == lines and sent.product_names() == products
  sent
}

// The latest comes first.
fn weeks_ending(last: Week, count: WeekCount) -> List<Week> {
  claim result.all_distinct(week => week)
  claim every at, week in result { days_between(week, last) == 7 * at }
  claim every week: Week {
    result.has(week) == (0 <= days_between(week, last) < 7 * count)
  }

  var covered = List<Week>()
  for back in 0..count {
    invariant covered.size == back
      and every at, week in covered { days_between(week, last) == 7 * at }
    invariant every week: Week {
      covered.has(week) == (0 <= days_between(week, last) < 7 * back)
    }

    covered.push(weeks_after(last, -back) else break)
  }

  covered
}

fn period_of(db: State, covered: [Week], this_week: Week) -> Period {
  // If the clock has been set back, a later week may have tallies, which can still be amended.
  open_weeks = covered.count(
    week => (week <= this_week or db.tallies.count_under(week) > 0) and not db.closings.has(week)
  )
  Period { first: covered[covered.size - 1], last: covered[0], this_week, open_weeks }
}

// A line with no tallies isn't compared, since it would leave the rest no product in common.
fn line_choices(db: State, pool: Pool, set_aside: [Text]) -> List<LineChoice> {
  claim are_line_choices(result, db, pool, set_aside)
  claim if catalog.has_unique_names(db) { result.all_distinct(it => it.name) }

  var choices = List<LineChoice>()
  for line in catalog.entries(db, :line) {
    has_tallies = pool.line_total(line.name) is not none
    if line.is_retired and not has_tallies { continue }
    choices.push(LineChoice {
      id: line.id,
      name: line.name,
      status: line_status(has_tallies, set_aside.has(line.id)),
    })
  }

  choices
}

table line_status(has_tallies: Bool, is_set_aside: Bool) -> LineStatus {
  false | _     => :unchecked
  true  | true  => :set_aside
  true  | false => :compared
}

fn product_names(db: State, pool: Pool) -> List<Text> {
  claim are_product_names(result, db, pool)
  claim if catalog.has_unique_names(db) { result.all_distinct(it => it) }
  claim if pooling.has_only_listed(pool, db) { pool.has_only(result) }

  catalog.entries(db, :product)
    .filter(product => not product.is_retired or pool.product_total(product.name) is not none)
    .map(product => product.name)
}

fn left_out(pool: Pool, lines: [Text], product: Text) -> LeftOut {
  LeftOut { product, unchecked_on: lines.filter(line => pool.get(line, product) is none) }
}

fn product_counts(pool: Pool, product: Text, lines: [LineRates], mix: [Portion]) -> ProductCounts {
  claim result.product == product and result.is_true_of(pool, lines, mix)

  total = pool.product_total(product)
  ProductCounts {
    product,
    is_in_mix: mix.any(portion => portion.product == product),
    total,
    rate: total?.rate().to_float(),
    by_line: lines.map(line => pool.get(line.name, product)),
  }
}
