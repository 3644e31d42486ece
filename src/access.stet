// Who may see and do what. Queries and mutations ask these functions, and don't test the user
// themselves.
import calls
import server/backend { User }
import server/private_rows { Private }
import ../share/calendar { Week }
import ./roles { Role }
import ./state { Entry, State, Tally }

pub fn is_lead(user: User) -> Bool { user.role >= Role.lead.rank() }

// `deed` finishes the sentence that someone else is refused with.
pub fn check_lead(user: User, deed: Str) {
  if not is_lead(user) { fail calls.forbidden("Only a quality lead can {deed}.") }
}

pub fn entry_to_change(db: State, user: User, id: Str) -> Entry {
  check_lead(user, "change the products and lines")
  db.catalog.get(id)
    else fail calls.not_found("That isn't one of the workshop's products or lines.")
}

// Returns none if the user may not see this tally.
pub fn read_tally(user: User, stored: Private<Tally>) -> Tally? {
  claim (result is not none) == (stored.owner == user.id or user.role >= Role.lead.rank())

  stored.read(private_rows.read_as(if is_lead(user) { stored.owner } else { user.id }))
}

// Returns why the user may not amend or withdraw this tally, or none if they may. The list asks
// this too, so the page offers only what the server would allow.
pub fn change_refusal(user: User, stored: Private<Tally>) -> Text? {
  if stored.owner != user.id {
    return "Only the checker who reported a tally can change it."
  }

  none
}

pub fn tally_to_change(db: State, user: User, week: Week, id: Str) -> Tally {
  stored = db.tallies.get((week, id)) else fail calls.not_found("That tally has been withdrawn.")
  if change_refusal(user, stored) is some(reason) { fail calls.forbidden(reason) }
  read_tally(user, stored) else panic("a checker can read their own tally")
}
