pub fn week_of(monday: Str) -> Week {
  Week.of(time.Date.parse(monday) else panic("not a date")) else panic("not a Monday")
}

// Every scene starts in this week.
pub const this_week = week_of("2027-03-01")
pub const last_week = week_of("2027-02-22")
pub const week_before = week_of("2027-02-15")
pub const next_week = week_of("2027-03-08")

expect weeks_after(week_of("2027-01-04"), -1) == week_of("2026-12-28")
expect weeks_after(week_of("2000-01-03"), -1) is none
expect weeks_after(this_week, Int.max_value()) is none
expect week_name(week_of("2026-12-28")) == "Week 53"
expect week_name(this_week) == "Week 9"
