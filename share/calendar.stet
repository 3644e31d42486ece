// Weeks, which run from Monday to Sunday.
import time

// A week is known by its Monday.
pub type Week = time.Date
  where it.weekday() == 1 and it.year >= 2000, "A week begins on a Monday, in 2000 or later."

pub spec fn days_between(earlier: Week, later: Week) -> Int {
  time.epoch_day(later) - time.epoch_day(earlier)
}

// Returns none if there's no such week.
pub fn weeks_after(week: Week, count: Int) -> Week? {
  claim every other: Week {
    (result == other) == (days_between(week, other) == 7 * count)
  }

  Week.of(try week.plus_days(try count.checked_mul(7)))
}

// Names a week as the calendar on a workshop's wall does.
pub fn week_name(week: Week) -> Text { "Week {week.iso_week().1}" }
