// What checkers report: how many pieces of a product they examined on a line, and how many were
// faulty.
import calls
import server/backend { Now, ServerZone, Tx, User }
import server/private_rows { Private }
import ../share/calendar { Week, week_name }
import ./access
import ./account
import ./catalog
import ./state { State }
import ./weeks

pub type Report = state.Report

pub data Tally { key id: Text, week: Week, report: Report }

// A tally, with the rest of what's shown for it.
pub data ListedTally { tally: Tally, line: Text, product: Text, checker: Text, reported_at: Moment }

// One week's tallies, as far as the user may see them, with the newest first.
pub data Sheet { week: Week, this_week: Week, tallies: List<ListedTally> }

export query sheet(user: User, db: State, now: Now, zone: ServerZone, week: Week?) -> Sheet {
  this_week = weeks.current(now, zone)
  shown_week = week else this_week
  Sheet { week: shown_week, this_week, tallies: visible_tallies(db, user, shown_week) }
}

fn visible_tallies(db: State, user: User, week: Week) -> List<ListedTally> {
  var listed = List<ListedTally>()
  for row in db.tallies.all().under(week).reversed() {
    stored = row.value()
    saved = access.read_tally(user, stored) else continue
    listed.push(ListedTally {
      tally: Tally { id: row.key().1, week, report: saved.report },
      line: catalog.name_of(db, saved.report.line_id),
      product: catalog.name_of(db, saved.report.product_id),
      checker: account.name_of(db, stored.owner),
      reported_at: saved.reported_at,
    })
  }

  listed
}

export mutation add(
  user: User,
  edit db: State,
  edit tx: Tx,
  zone: ServerZone,
  week: Week,
  report: Report,
) {
  if week > weeks.current(tx.now, zone) {
    fail calls.invalid("{week_name(week)} hasn't begun yet.")
  }

  catalog.check_in_use(db, :line, report.line_id)
  catalog.check_in_use(db, :product, report.product_id)
  tally = state.Tally { report, reported_at: tx.now }
  db.tallies.insert((week, tx.new_id()), Private(user.id, tally))
}
