// How numbers, dates and some sentences are written, so that every screen agrees.
import locale
import messages { DateStyle }
import ../../share/calendar { Week }
import ../../src/counts { Count }
import ../../src/periods { Basis }

// Only a count with no faults at all is shown as zero.
pub fn rate_text(rate: F64) -> Text {
  if 0.0 < rate < 0.0001 { "<{percent(0.0001)}" } else { percent(rate) }
}

pub fn count_rate_text(count: Count) -> Text { rate_text(F64(count.faulty) / F64(count.examined)) }

// Beside pieces that were made, a count has to say that its own were examined.
pub fn count_text(count: Count, basis: Basis) -> Text {
  text = "{count.faulty.with_commas()} faulty of {count.examined.with_commas()}"
  if basis is :made { "{text} examined" } else { text }
}

pub table pieces_text(basis: Basis) -> Str {
  :examined => "examined pieces"
  :made     => "pieces made"
}

fn percent(rate: F64) -> Text { locale.percent(rate, decimals: 2) }

// A share of a line's work or of the mix. Rounding never makes it look like none or all.
pub fn share_text(share: F64) -> Text {
  if 0.0 < share < 0.01 { return "<{locale.percent(0.01)}" }
  if 0.99 < share < 1.0 { return ">{locale.percent(0.99)}" }
  locale.percent(share)
}

// Nor does rounding make a coverage that's under half look like half.
pub fn coverage_text(coverage: F64) -> Text {
  text = share_text(coverage)
  if coverage < 0.5 and text == share_text(0.5) { "just under {text}" } else { text }
}

pub fn place_text(place: Int) -> Text { "{place}{ordinal_suffix(place / 10 % 10, place % 10)}" }

table ordinal_suffix(tens: Int, ones: Int) -> Str {
  1 | _ => "th"
  _ | 1 => "st"
  _ | 2 => "nd"
  _ | 3 => "rd"
  _ | _ => "th"
}

// From the Monday of `first` to the Sunday of `last`.
pub fn dates_text(first: Week, last: Week) -> Text {
  sunday = last.plus_days(6) else last  // The calendar's very last week has no Sunday.
  style = if first.year == sunday.year { DateStyle.month_and_day } else { :medium }
  "{locale.date(first, style)} – {locale.date(sunday)}"
}

pub fn amended_text(first_reported_as: Str) -> Text { "Amended from {first_reported_as}" }

pub const complete_weeks_text =
  "A week only counts by pieces made if every tally in it has a figure for its line and product."
