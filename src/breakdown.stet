// The tallies behind a count in Compare's product table.
import calls
import fields
import extra/text_order
import server/backend { Now, ServerZone, User }
import ../share/calendar { Week }
import ./access
import ./account
import ./catalog { Kind }
import ./comparison { Basis, WeekCount }
import ./counts { Count }
import ./state { State, Tally }
import ./tallies
import ./weeks

// Which count it is, by name, as the table goes. `line` is none for the whole workshop's.
pub data Subject { product: Text, line: Text? }

// What only a tally's checker and the leads may know of it.
pub data Details {
  id: Text,
  checker: Text,
  reported_at: Moment,
  note: Text,
  first_reported_as: Text?,
}

// A row with no details pools all of that week's and line's tallies that the user may not see.
pub data Row { week: Week, line: Text, count: Count, details: Details? }

pub Row is fields.Fields

// The latest week comes first, and within a week the latest report, with any pooled rows last.
pub data Breakdown { subject: Subject, rows: List<Row>, total: Count? }

// The period and the basis are those that `comparison.overview` was given.
export query list(
  user: User,
  db: State,
  now: Now,
  zone: ServerZone,
  through: Week?,
  week_count: WeekCount,
  basis: Basis,
  product_id: Text,
  line_id: Text?,
) -> Breakdown {
  subject = Subject {
    product: listed_name(db, :product, product_id),
    line: if line_id is some(id) { listed_name(db, :line, id) } else { none },
  }

  covered = comparison.weeks_ending(through else weeks.current(now, zone), week_count)
  var rows = List<Row>()
  for week in comparison.counted_weeks(basis, db, user, covered) {
    rows.append(rows_in(db, user, week, subject))
  }

  total = total_of(rows)
  Breakdown { subject, rows, total }
}

fn listed_name(db: State, kind: Kind, id: Str) -> Text {
  if db.catalog.get(id) is some(entry) and entry.kind == kind { return entry.name }
  fail calls.not_found("That isn't one of the workshop's {kind.name}s.")
}

fn rows_in(db: State, user: User, week: Week, subject: Subject) -> List<Row> {
  var seen = List<Row>(), unseen = Map<Text, Count>()
  for row in db.tallies_in(week).reversed() {
    stored = row.value()
    access.PooledTally { line_id, product_id, count } = access.read_pooled(user, stored)
    if catalog.name_of(db, :product, product_id) != subject.product { continue }
    line = catalog.name_of(db, :line, line_id)
    if subject.line is not none and subject.line != line { continue }

    if access.read_tally(user, stored) is some(tally) {
      seen.push(Row {
        week,
        line,
        count,
        details: details_of(db, row.key().1, stored.owner, tally),
      })
    } else {
      unseen[line] = count.plus(unseen.get(line))
    }
  }

  seen + pooled_rows(week, unseen)
}

// Only the names decide the order, so that it can't tell which line was reported on first.
fn pooled_rows(week: Week, by_line: Map<Text, Count>) -> List<Row> {
  var rows = by_line.map((line, count) => Row { week, line, count, details: none })
  rows.sort_by(row => (text_order.sort_key(row.line), row.line))
  rows
}

fn details_of(db: State, id: Text, checker_id: Str, tally: Tally) -> Details {
  Details {
    id,
    checker: account.name_of(db, checker_id),
    reported_at: tally.reported_at,
    note: tally.report.note,
    first_reported_as: tally.amendment.map(
      it => tallies.describe_original(db, it.original, tally.report)
    ),
  }
}

fn total_of(rows: [Row]) -> Count? {
  var total: Count? = none
  for row in rows { total = row.count.plus(total) }
  total
}
