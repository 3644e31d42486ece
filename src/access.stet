// Who may see and do what. Queries and mutations ask these functions, and don't test the user
// themselves.
import calls
import server/backend { User }
import server/private_rows { Private }
import ../share/calendar { Week, week_name }
import ./counts { Count }
import ./roles { Role }
import ./state { Entry, Report, State, Tally }

pub fn is_lead(user: User) -> Bool { user.role >= Role.lead.rank() }

// `deed` finishes the sentence that someone else is refused with.
pub fn check_lead(user: User, deed: Str) {
  if not is_lead(user) { fail calls.forbidden("Only a quality lead can {deed}.") }
}

pub fn entry_to_change(db: State, user: User, id: Str) -> Entry {
  check_lead(user, "change the products and lines")
  db.catalog.get(id)
    else fail calls.not_found("That isn't one of the workshop's products or lines.")
}

// Returns none if the user may not see this tally.
pub fn read_tally(user: User, stored: Private<Tally>) -> Tally? {
  claim (result is not none) == (stored.owner == user.id or user.role >= Role.lead.rank())

  stored.read(private_rows.read_as(if is_lead(user) { stored.owner } else { user.id }))
}

// The part of a tally that the whole workshop may see.
pub data PooledTally { line_id: Text, product_id: Text, count: Count }

pub fn read_pooled(_user: User, stored: Private<Tally>) -> PooledTally {
  tally = stored.read(private_rows.read_as(stored.owner)) else panic("that's its owner")
  Report { line_id, product_id, examined, faulty, .. } = tally.report
  PooledTally { line_id, product_id, count: Count { examined, faulty } }
}

fn week_refusal(db: State, week: Week) -> Text? {
  if db.closings.has(week) {
    "{week_name(week)} is closed, so its tallies are final."
  } else {
    none
  }
}

pub fn check_may_report(db: State, week: Week) {
  if week_refusal(db, week) is some(reason) { fail calls.forbidden(reason) }
}

pub fn check_may_enter_figures(db: State, user: User, week: Week) {
  check_lead(user, "change the figures")
  if db.closings.has(week) {
    fail calls.forbidden("{week_name(week)} is closed, so its figures are final.")
  }
}

// Returns why the user may not amend or withdraw this tally, or none if they may. The list asks
// this too, so the page offers only what the server would allow.
pub fn change_refusal(db: State, user: User, week: Week, stored: Private<Tally>) -> Text? {
  if stored.owner != user.id {
    return "Only the checker who reported a tally can change it."
  }

  week_refusal(db, week)
}

pub fn tally_to_change(db: State, user: User, week: Week, id: Str) -> Tally {
  // The store's rules would all hold if everyone were refused, so this says exactly who isn't.
  claim succeeds == (db.tallies.row((week, id))?.owner == user.id and db.closings.row(week) is none)

  stored = db.tallies.get((week, id)) else fail calls.not_found("That tally has been withdrawn.")
  if change_refusal(db, user, week, stored) is some(reason) { fail calls.forbidden(reason) }
  read_tally(user, stored) else panic("a checker can read their own tally")
}
