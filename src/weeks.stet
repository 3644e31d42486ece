// The workshop's weeks, and closing them.
import calls { Seen }
import fields
import xxh
import server/backend { Now, ServerZone, User }
import ../share/calendar { Week, week_name, weeks_after }
import ./access
import ./account
import ./counts { Count }
import ./figures
import ./roles { Role }
import ./state { Report, State, Tally }

// What a lead sees of a week when they close it. With `fingerprint`, even an amendment that leaves
// the sums alone makes them look again. The time of the last change wouldn't do, since a clock can
// be set back. Checkers get the fingerprint too, and could try guesses against it, so it's of just
// the tallies that the user may see.
pub data Totals {
  week: Week,
  tallies: Int,
  count: Count?,
  fingerprint: Text,
  figures: FigureTotals,
}

// The week is complete if none is `missing`.
pub data FigureTotals { entered: Int, missing: Int, fingerprint: Text }

pub data Closing { lead: Text, at: Moment }
pub data Summary { totals: Totals, closing: Closing?, this_week: Week, may_close: Bool }

pub Summary is fields.Fields

// The week turns at midnight where the server is, so that everyone agrees on it.
pub fn current(now: Moment, zone: ServerZone) -> Week {
  Week.of(zone.to_local(now).date.monday()) else panic("the server's clock is before 2000")
}

pub fn check_has_begun(week: Week, now: Moment, zone: ServerZone) {
  if week > current(now, zone) { fail calls.invalid("{week_name(week)} hasn't begun yet.") }
}

fn totals_of(db: State, user: User, week: Week) -> Totals {
  var tallies = 0, count: Count? = none, hash = xxh.Xxh64()
  for row in db.tallies_in(week) {
    (id, stored) = (row.key().1, row.value())
    tallies += 1
    count = access.read_pooled(user, stored).count.plus(count)
    if access.read_tally(user, stored) is some(tally) { add_to_hash(edit hash, id, tally) }
  }

  fingerprint = hash.digest().hex(16)
  Totals { week, tallies, count, fingerprint, figures: figure_totals_of(db, user, week) }
}

fn figure_totals_of(db: State, user: User, week: Week) -> FigureTotals {
  var entered = 0, hash = xxh.Xxh64()
  for row in db.figures_in(week) {
    (_, line_id, product_id) = row.key()
    entered += 1
    hash.add("{line_id} {product_id} {row.value()};")
  }

  missing = figures.missing(db, user, week).size
  FigureTotals { entered, missing, fingerprint: hash.digest().hex(16) }
}

// The id stands for what never changes: the checker, the time of the report and what it first said.
fn add_to_hash(edit hash: xxh.Xxh64, id: Str, tally: Tally) {
  Report { line_id, product_id, examined, faulty, note } = tally.report
  is_amended = tally.amendment is not none
  hash.add("{id} {is_amended} {line_id} {product_id} {examined} {faulty} {note.size} {note}")
}

fn summary_of(db: State, user: User, week: Week, this_week: Week) -> Summary {
  closing =
    db.closings.get(week).map(it => Closing { lead: account.name_of(db, it.lead_id), at: it.at })
  may_close = access.is_lead(user) and closing is none and week <= this_week
  Summary { totals: totals_of(db, user, week), closing, this_week, may_close }
}

export query summary(user: User, db: State, now: Now, zone: ServerZone, week: Week?) -> Summary {
  this_week = current(now, zone)
  summary_of(db, user, week else this_week, this_week)
}

// Gives each week that has tallies or figures or is closed, and all from the earliest of those
// through the current one, with the latest first.
export query list(user: User, db: State, now: Now, zone: ServerZone) -> List<Summary> {
  this_week = current(now, zone)
  var listed = Set.of(db.closings.all().keys())
  listed.add(this_week)
  for row in db.tallies.all() { listed.add(row.key().0) }
  for row in db.figures.all() { listed.add(row.key().0) }

  earliest = listed.into_list().min() else panic("the current week is listed")
  var back = 1
  while weeks_after(this_week, -back) is some(week) and week > earliest {
    listed.add(week)
    back += 1
  }

  listed.into_list().sorted().reversed().map(week => summary_of(db, user, week, this_week))
}

// Closing can't be undone, so it's refused if the week isn't as the lead saw it.
export mutation close(user: User, edit db: State, now: Now, zone: ServerZone, seen: Seen<Totals>) {
  spec chosen = seen.value.week
  claim succeeds
    == (user.role >= Role.lead.rank()
      and chosen <= current(now, zone)
      and (old db).is_open(chosen)
      and seen.value == totals_of(old db, user, chosen))
  claim if succeeds {
    db.closings.row(chosen) == state.Closing { lead_id: user.id, at: now }
      and db.closings.differs_only_at(old db.closings, chosen)
      and identical(db, State { ..old db, closings: db.closings })
  }

  access.check_lead(user, "close a week")
  week = seen.value.week
  check_has_begun(week, now, zone)
  if db.closings.has(week) {
    fail calls.invalid("{week_name(week)} has already been closed.")
  }

  totals = totals_of(db, user, week)
  has_same_figures = totals.figures.fingerprint == seen.value.figures.fingerprint
  changed = if has_same_figures { "tallies" } else { "figures" }
  seen.check_unchanged(
    totals,
    message: "The week's {changed} have just changed. Look them over, and then close it.",
  )

  db.closings.insert(week, state.Closing { lead_id: user.id, at: now })
}
