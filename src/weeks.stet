// The workshop's weeks.
import server/backend { ServerZone }
import ../share/calendar { Week }

// The week turns at midnight where the server is, so that everyone agrees on it.
pub fn current(now: Moment, zone: ServerZone) -> Week {
  Week.of(zone.to_local(now).date.monday()) else panic("the server's clock is before 2000")
}
