// Who may see and do what. Queries and mutations ask these functions, and don't test the user
// themselves.
import calls
import server/backend { User }
import ./roles { Role }
import ./state { Entry, State }

pub fn is_lead(user: User) -> Bool { user.role >= Role.lead.rank() }

// `deed` finishes the sentence that someone else is refused with.
pub fn check_lead(user: User, deed: Str) {
  if not is_lead(user) { fail calls.forbidden("Only a quality lead can {deed}.") }
}

pub fn entry_to_change(db: State, user: User, id: Str) -> Entry {
  check_lead(user, "change the products and lines")
  db.catalog.get(id)
    else fail calls.not_found("That isn't one of the workshop's products or lines.")
}
