// Adds up everyone's tallies, and the figures, for some weeks.
part proofs/pooling

import server/backend { User }
import server/private_rows { Private }
import ../share/calendar { Week }
import ./access
import ./catalog
import ./counts { Cell, Count, Measure, Pool }
import ./state { Figure, FigureKey, State, Tally, TallyKey }

type Tallies = SpecMap<TallyKey, Private<Tally>>
type Figures = SpecMap<FigureKey, Figure>

// Says that the pool has each tally of these weeks exactly once, under its own line and product,
// and has nothing else.
pub spec fn is_pool_of(pool: Pool, db: State, covered: [Week]) -> Bool {
  every cell: Cell, measure: Measure {
    measure.of(pool.cells.get(cell)) == tallied(db, db.tallies.contents(), covered, cell, measure)
  }
}

spec fn tallied(db: State, tallies: Tallies, covered: [Week], cell: Cell, measure: Measure) -> Int {
  tallies.entry_list()
    .sum(it => if covered.has(it.key.0) { measure.of(count_for(db, it.value, cell)) } else { 0 })
}

// A tally's count, if it's for the line and the product that have these names.
pub spec fn count_for(db: State, stored: Private<Tally>, cell: Cell) -> Count? {
  report = state.tally_inside(stored).report
  if db.catalog.row(report.line_id)?.name != cell.0 { return none }
  if db.catalog.row(report.product_id)?.name != cell.1 { return none }
  Count { examined: report.examined, faulty: report.faulty }
}

pub spec fn has_only_listed(pool: Pool, db: State) -> Bool {
  every cell, _ in pool.cells { catalog.has_name(db, :product, cell.1) }
}

// The pool goes by name, since no two lines share one, and nor do two products.
pub fn pool_of_weeks(db: State, user: User, covered: [Week]) -> Pool {
  proved require covered.all_distinct(week => week)
  claim is_pool_of(result, db, covered)
  claim has_only_listed(result, db) and result.made.is_empty()

  var pool = Pool()
  spec var unread = db.tallies.contents()
  for at, week in covered {
    invariant has_only_listed(pool, db) and pool.made.is_empty()
    invariant lacks_only(pool, unread, db, covered)  // Each tally is in the pool, or still unread.
    invariant every key: TallyKey { identical(unread.get(key), outside(db, covered[..at], key)) }

    for row in db.tallies_in(week) {
      invariant has_only_listed(pool, db) and pool.made.is_empty()
      invariant lacks_only(pool, unread, db, covered)
      invariant every key: TallyKey {
        left = if key.0 == week {
          _rest.rows_left().get(key)
        } else {
          outside(db, covered[..at], key)
        }

        identical(unread.get(key), left)
      }

      spec before = pool
      tally = access.read_pooled(user, row.value())
      pool.add(
        catalog.name_of(db, :line, tally.line_id),
        catalog.name_of(db, :product, tally.product_id),
        tally.count,
      )
      proof reads_one(before, pool, unread, row.key(), db, covered)
      spec unread = unread.without(row.key())
    }
  }

  proof has_read_all(pool, unread, db, covered)
  pool
}

// Says that the pool has each figure of these weeks exactly once, under its own line and product,
// and has no other.
pub spec fn has_figures_of(pool: Pool, db: State, covered: [Week]) -> Bool {
  every cell: Cell {
    pool.made_of(cell) == recorded(db, db.figures.contents(), covered, cell)
  }
}

spec fn recorded(db: State, figures: Figures, covered: [Week], cell: Cell) -> Int {
  figures.entry_list()
    .sum(it => if covered.has(it.key.0) and is_for(db, it.key, cell) { Int(it.value) } else { 0 })
}

spec fn is_for(db: State, key: FigureKey, cell: Cell) -> Bool {
  db.catalog.row(key.1)?.name == cell.0 and db.catalog.row(key.2)?.name == cell.1
}

pub fn add_figures(edit pool: Pool, db: State, covered: [Week]) {
  proved require covered.all_distinct(week => week), pool.made.is_empty()
  claim has_figures_of(pool, db, covered) and identical(pool.cells, (old pool).cells)

  spec var unread = db.figures.contents()
  for at, week in covered {
    // Each is in the pool, or still unread.
    invariant lacks_only_figures(pool, unread, db, covered)
    invariant every key: FigureKey {
      identical(unread.get(key), figure_outside(db, covered[..at], key))
    }

    for row in db.figures_in(week) {
      invariant lacks_only_figures(pool, unread, db, covered)
      invariant every key: FigureKey {
        left = if key.0 == week {
          _rest.rows_left().get(key)
        } else {
          figure_outside(db, covered[..at], key)
        }

        identical(unread.get(key), left)
      }

      spec before = pool
      (_, line_id, product_id) = row.key()
      pool.add_made(
        catalog.name_of(db, :line, line_id),
        catalog.name_of(db, :product, product_id),
        row.value(),
      )
      proof reads_one_figure(before, pool, unread, row.key(), db, covered)
      spec unread = unread.without(row.key())
    }
  }

  proof has_read_all_figures(pool, unread, db, covered)
}
