// Links to one week on a screen.
import ../../share/calendar { Week }

pub type Screen = tallies | made | compare

// A link to the current week doesn't name it, so that its screen goes on following the calendar.
pub fn week_link(screen: Screen, week: Week, this_week: Week) -> Href {
  match (screen, week == this_week) {
    (:tallies, true) => "/tallies"
    (:tallies, false) => "/tallies?week={week}"
    (:made, true) => "/made"
    (:made, false) => "/made?week={week}"
    (:compare, true) => "/?weeks=1"
    (:compare, false) => "/?through={week}&weeks=1"
  }
}
