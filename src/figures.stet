// What leads record: how many pieces of a product a line made in a week.
import calls
import fields
import server/backend { Now, ServerZone, User }
import ../share/calendar { Week }
import ./access
import ./catalog { Entry }
import ./roles { Role }
import ./state { FigureKey, State }
import ./weeks

pub type Figure = state.Figure

pub spec fn has_tally(db: State, week: Week, line_id: Text, product_id: Text) -> Bool {
  any id: Text { ids_of_tally(db, week, id) == (line_id, product_id) }
}

spec fn ids_of_tally(db: State, week: Week, id: Text) -> (Text, Text)? {
  report = state.tally_inside(try db.tallies.row((week, id))).report
  (report.line_id, report.product_id)
}

// The ids of each line and product that have a tally in this week.
fn tallied(db: State, user: User, week: Week) -> Set<(Text, Text)> {
  claim every line_id: Text, product_id: Text {
    result.has((line_id, product_id)) == has_tally(db, week, line_id, product_id)
  }

  var found = Set<(Text, Text)>()
  for row in db.tallies_in(week) {
    invariant every ids in found { has_tally(db, week, ids.0, ids.1) }
    invariant every id: Text, ids: (Text, Text) {
      ids_of_tally(db, week, id) != ids or found.has(ids) or _rest.rows_left().has((week, id))
    }

    tally = access.read_pooled(user, row.value())
    prove ids_of_tally(db, week, row.key().1) == (tally.line_id, tally.product_id)
    found.add((tally.line_id, tally.product_id))
  }

  found
}

pub spec fn is_missing(db: State, week: Week, line_id: Text, product_id: Text) -> Bool {
  has_tally(db, week, line_id, product_id) and db.figures.row((week, line_id, product_id)) is none
}

pub spec fn is_complete(db: State, week: Week) -> Bool {
  every line_id: Text, product_id: Text { not is_missing(db, week, line_id, product_id) }
}

// The ids of each line and product that have a tally in this week, and no figure.
pub fn missing(db: State, user: User, week: Week) -> List<(Text, Text)> {
  claim result.is_empty() == is_complete(db, week)
  claim result.all_distinct(ids => ids)
  claim every line_id: Text, product_id: Text {
    result.has((line_id, product_id)) == is_missing(db, week, line_id, product_id)
  }

  tallied(db, user, week).into_list().filter(ids => not db.figures.has((week, ids.0, ids.1)))
}

// `figure` is none if it's missing.
pub data Row { id: Text, line: Text, product: Text, figure: Figure? }

pub Row is fields.Fields

// One week's figures. `open_lines` has the lines whose figures the user may change.
pub data Sheet { week: Week, this_week: Week, rows: List<Row>, open_lines: List<Entry> }

export query sheet(user: User, db: State, now: Now, zone: ServerZone, week: Week?) -> Sheet {
  this_week = weeks.current(now, zone)
  shown = week else this_week
  entered = db.figures_in(shown).map(row => (row.key().1, row.key().2))
  rows = (missing(db, user, shown) + entered).map(((line_id, product_id)) => Row {
    id: "{line_id} {product_id}",
    line: catalog.name_of(db, :line, line_id),
    product: catalog.name_of(db, :product, product_id),
    figure: db.figures.get((shown, line_id, product_id)),
  })

  may_change = access.is_lead(user) and shown <= this_week and not db.closings.has(shown)
  open_lines = catalog.entries(db, :line)
    .filter(line => may_change and (not line.is_retired or rows.any(it => it.line == line.name)))
  Sheet { week: shown, this_week, rows, open_lines }
}

// A product that has a figure on a line, or may be given one.
pub data Slot { key product_id: Text, product: Text, figure: Figure?, has_tally: Bool }

export query of_line(user: User, db: State, week: Week, line_id: Text) -> List<Slot> {
  checked = tallied(db, user, week)
  is_line_in_use = catalog.find(db, :line, line_id)?.is_retired == false
  var slots = List<Slot>()
  for product in catalog.entries(db, :product) {
    figure = db.figures.get((week, line_id, product.id))
    has_tally = checked.has((line_id, product.id))
    if figure is not none or has_tally or (is_line_in_use and not product.is_retired) {
      slots.push(Slot { product_id: product.id, product: product.name, figure, has_tally })
    }
  }

  slots
}

// A figure as the lead saw it, and what they made of it. A `calls.Edit` of the whole line wouldn't
// do, since it would be refused over a figure that this save leaves alone.
pub data Change { product_id: Text, seen: Figure?, typed: Figure? }

spec fn Change.is_allowed(self, db: State, week: Week, line_id: Text) -> Bool {
  is_in_use = catalog.is_in_use(db, :line, line_id) and catalog.is_in_use(db, :product, @product_id)
  catalog.listed(db, :line, line_id) is not none
    and catalog.listed(db, :product, @product_id) is not none
    and db.figures.row((week, line_id, @product_id)) == @seen
    and (@seen is not none or is_in_use or has_tally(db, week, line_id, @product_id))
}

// Says that these changes are saved, and that every other figure is as it was.
spec fn are_saved(changes: [Change], db: State, was: State, week: Week, line_id: Text) -> Bool {
  (every it in changes { db.figures.row((week, line_id, it.product_id)) == it.typed })
    and every key: FigureKey {
      db.figures.row(key) == was.figures.row(key)
        or any it in changes { key == (week, line_id, it.product_id) }
    }
}

// Enters, changes and clears some of a line's figures.
export mutation save(
  user: User,
  edit db: State,
  now: Now,
  zone: ServerZone,
  week: Week,
  line_id: Text,
  changes: List<Change>,
) {
  spec wanted = changes.filter(it => it.typed != it.seen)
  claim succeeds
    == (user.role >= Role.lead.rank()
      and week <= weeks.current(now, zone)
      and (old db).is_open(week)
      and wanted.all_distinct(it => it.product_id)
      and every it in wanted { it.is_allowed(old db, week, line_id) })
  claim if succeeds {
    are_saved(wanted, db, old db, week, line_id)
      and identical(db, State { ..old db, figures: db.figures })
  }

  access.check_may_enter_figures(db, user, week)
  weeks.check_has_begun(week, now, zone)
  changed = changes.filter(it => it.typed != it.seen)
  if Set.of(changed.map(it => it.product_id)).size < changed.size {
    fail calls.invalid("A product has one figure at most.")
  }

  checked = tallied(db, user, week)
  for at, change in changed {
    invariant every it in changed[..at] { it.is_allowed(db, week, line_id) }

    check_change(db, week, line_id, change, checked.has((line_id, change.product_id)))
  }

  for at, change in changed {
    invariant are_saved(changed[..at], db, old db, week, line_id)

    key: FigureKey = (week, line_id, change.product_id)
    if change.typed is some(figure) { db.figures.put(key, figure) } else { db.figures.remove(key) }
  }
}

fn check_change(db: State, week: Week, line_id: Text, change: Change, is_tallied: Bool) {
  proved require is_tallied == has_tally(db, week, line_id, change.product_id)
  claim succeeds == change.is_allowed(db, week, line_id)

  Change { product_id, seen, .. } = change
  if catalog.find(db, :line, line_id) is none or catalog.find(db, :product, product_id) is none {
    fail calls.not_found("That isn't one of the workshop's products or lines.")
  }

  if db.figures.get((week, line_id, product_id)) != seen {
    product = catalog.name_of(db, :product, product_id)
    fail calls.invalid(
      "Someone else has just changed the figure for {product}, so nothing was saved."
    )
  }

  if seen is none and not is_tallied {
    catalog.check_in_use(db, :line, line_id)
    catalog.check_in_use(db, :product, product_id)
  }
}
