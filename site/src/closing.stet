// The button that closes a week, and the words for one that's closed.
import calls
import icons { Icon }
import locale
import widgets/dialog
import ../../share/calendar { week_name }
import ../../src/weeks { Closing, Summary, Totals }
import ./wording { dates_text }

pub fn closing_text(closing: Closing) -> Text {
  "Closed by {closing.lead} on {locale.moment_date(closing.at, :month_and_day)}"
}

pub view CloseButton(summary: Summary, ...button) {
  live decision = calls.deciding_on(summary.totals)
  live name = week_name(summary.totals.week)

  <button
    on.click={
      if await dialog.confirm(
        "Close {@name}?",
        detail: closing_warning(summary),
        accept: "Close it for good",
        is_destructive: true,
      ) {
        await Server.weeks.close(@decision.seen)
      }
    }
    ...
  >
    <Icon name={icons.lock}/>"Close {@name}"
  </button>
}

fn closing_warning(summary: Summary) -> Text {
  Totals { week, tallies, figures, .. } = summary.totals
  opening = if week < summary.this_week { "" } else { "This week isn't over yet. " }
  lack = if figures.missing == 0 {
    ""
  } else {
    " {figures.missing.with_noun("figure is", "figures are")} missing, so it will never count by pieces made."
  }

  "{opening}It has {tallies.with_noun("tally", "tallies")}. Nobody will be able to add, amend or withdraw one for {dates_text(week, week)}, or change its figures, and a week can't be reopened.{lack}"
}
