// The tallies behind a count in Compare's product table.
part breakdown_rules
part proofs/breakdown

import calls
import fields
import extra/text_order
import server/backend { Now, ServerZone, User }
import server/private_rows { Private }
import ../share/calendar { Week }
import ./access
import ./account
import ./catalog { Kind }
import ./counts { Cell, Count, Measure, Pool }
import ./periods { Basis, WeekCount }
import ./pooling
import ./roles { Role }
import ./state { Report, State, Tally, TallyKey }
import ./tallies
import ./weeks

// Which count it is, by name, as the table goes. `line` is none for the whole workshop's.
pub data Subject { product: Text, line: Text? }

// What only a tally's checker and the leads may know of it.
pub data Details {
  id: Text,
  checker: Text,
  reported_at: Moment,
  note: Text,
  first_reported_as: Text?,
}

// A row with no details pools all of that week's and line's tallies that the user may not see.
pub data Row { week: Week, line: Text, count: Count, details: Details? }

pub Row is fields.Fields

// The latest week comes first, and within a week the latest report, with any pooled rows last.
pub data Breakdown { subject: Subject, rows: List<Row>, total: Count? }

// The period and the basis are those that `comparison.overview` was given.
export query list(
  user: User,
  db: State,
  now: Now,
  zone: ServerZone,
  through: Week?,
  week_count: WeekCount,
  basis: Basis,
  product_id: Text,
  line_id: Text?,
) -> Breakdown {
  spec chosen = periods.weeks_ending(through else weeks.current(now, zone), week_count)
  spec shown = periods.counted_weeks(basis, db, user, chosen)
  claim succeeds
    == (catalog.listed(db, :product, product_id) is not none
      and if line_id is some(id) { catalog.listed(db, :line, id) is not none })
  claim if succeeds {
    result.subject.product == catalog.listed(db, :product, product_id)?.name
      and if line_id is some(id) {
        result.subject.line == catalog.listed(db, :line, id)?.name
      } else {
        result.subject.line is none
      }
  }

  claim if succeeds { are_rows_of(result.rows, db, user, shown, result.subject) }
  claim if succeeds {
    every measure: Measure { measure.of(result.total) == pieces_in(result.rows, measure) }
  }

  claim if succeeds {
    every pool: Pool {
      if pooling.is_pool_of(pool, db, shown) { result.subject.has_count(pool, result.total) }
    }
  }

  subject = Subject {
    product: listed_name(db, :product, product_id),
    line: if line_id is some(id) { listed_name(db, :line, id) } else { none },
  }

  covered = periods.weeks_ending(through else weeks.current(now, zone), week_count)
  counted = periods.counted_weeks(basis, db, user, covered)
  rows = rows_of(db, user, counted, subject)
  total = total_of(rows)
  prove every pool: Pool {
    if pooling.is_pool_of(pool, db, counted) { subject.has_count(pool, total) }
  } by {
    if pooling.is_pool_of(pool, db, counted) {
      is_the_tables_count(db, counted, subject, total, pool)
    }
  }

  Breakdown { subject, rows, total }
}

fn listed_name(db: State, kind: Kind, id: Str) -> Text {
  claim succeeds == (catalog.listed(db, kind, id) is not none)
  claim if succeeds { catalog.listed(db, kind, id)?.name == result }

  catalog.find(db, kind, id)?.name
    else fail calls.not_found("That isn't one of the workshop's {kind.name}s.")
}

fn rows_of(db: State, user: User, counted: [Week], subject: Subject) -> List<Row> {
  proved require counted.all_distinct(week => week)
  claim are_rows_of(result, db, user, counted, subject) and adds_up(result, db, counted, subject)

  var rows = List<Row>()
  for at, week in counted {
    invariant are_rows_of(rows, db, user, counted[..at], subject)
    invariant adds_up(rows, db, counted[..at], subject)

    rows.append(rows_in(db, user, week, subject))
    proof adds_a_week(db, counted, at, subject)
  }

  rows
}

fn rows_in(db: State, user: User, week: Week, subject: Subject) -> List<Row> {
  claim are_rows_of(result, db, user, [week], subject) and adds_up(result, db, [week], subject)

  var seen = List<Row>(), unseen = Map<Text, Count>()
  spec var unread = db.tallies.contents()
  for row in db.tallies_in(week).reversed() {
    invariant lacks_only(seen, unseen, unread, db, week, subject)
    invariant every id: Text {
      identical(unread.get((week, id)), _rest.rows_left().get((week, id)))
    }

    invariant every it in seen { it.week == week and it.is_true_of(db, user, subject) }
    invariant every id: Text {
      times_listed(seen, (week, id))
        == Int(is_due(db, user, subject, (week, id)) and not unread.has((week, id)))
    }

    invariant unseen.is_empty() or user.role < Role.lead.rank()

    proof reads_one(db, unread, row.key(), subject)
    spec unread = unread.without(row.key())
    found = row_of(db, user, row.key(), row.value(), subject) else continue
    if found.details is none {
      unseen[found.line] = found.count.plus(unseen.get(found.line))
    } else {
      seen.push(found)
    }
  }

  pooled = pooled_rows(week, unseen)
  proof has_read_all(seen, unseen, pooled, unread, db, week, subject)
  seen + pooled
}

// Returns none if the tally is behind another count.
fn row_of(db: State, user: User, key: TallyKey, stored: Private<Tally>, subject: Subject) -> Row? {
  proved require identical(db.tallies.row(key), some(stored))
  claim every measure: Measure {
    measure.of(result?.count) == share_of(db, stored, subject, measure)
  }

  claim if is_due(db, user, subject, key) {
    result?.details?.id == key.1
  } else {
    result?.details is none
  }

  claim if result is some(row) { row.week == key.0 and row.is_true_of(db, user, subject) }

  access.PooledTally { line_id, product_id, count } = access.read_pooled(user, stored)
  if catalog.name_of(db, :product, product_id) != subject.product { return none }
  line = catalog.name_of(db, :line, line_id)
  if subject.line is not none and subject.line != line { return none }

  details = access.read_tally(user, stored).map(tally => details_of(db, key.1, stored.owner, tally))
  Row { week: key.0, line, count, details }
}

// Only the names decide the order, so that it can't tell which line was reported on first.
fn pooled_rows(week: Week, by_line: Map<Text, Count>) -> List<Row> {
  claim result.size == by_line.size
    and every it in result { it.week == week and it.details is none }
  claim every measure: Measure {
    pieces_in(result, measure) == pooled_pieces(by_line, measure)
  }

  var rows = by_line.map((line, count) => Row { week, line, count, details: none })
  rows.sort_by(row => (text_order.sort_key(row.line), row.line))
  rows
}

fn details_of(db: State, id: Text, checker_id: Str, tally: Tally) -> Details {
  Details {
    id,
    checker: account.name_of(db, checker_id),
    reported_at: tally.reported_at,
    note: tally.report.note,
    first_reported_as: tally.amendment.map(
      it => tallies.describe_original(db, it.original, tally.report)
    ),
  }
}

fn total_of(rows: [Row]) -> Count? {
  claim every measure: Measure { measure.of(result) == pieces_in(rows, measure) }

  var total: Count? = none
  for row in rows { total = row.count.plus(total) }
  total
}
