// Every week's totals, and whether it's closed.
import calls
import icons { Icon }
import locale
import extra/data_table { column }
import widgets/dialog
import ../../share/calendar { week_name }
import ../../src/weeks { Closing, Summary, Totals }
import ./figures_screen { figures_link }
import ./layout { Shell }
import ./wording { count_rate_text, dates_text }

view WeeksScreen() at "/weeks" in Shell {
  live summaries = await Server.weeks.list()
  live columns = [
    column("totals.week", "Week"),
    column("dates", "Dates", cell_class: "may-wrap", has_data: false),
    column("totals.tallies", "Tallies", hidden: layout.is_tablet),
    column("totals.count.examined", "Examined", hidden: layout.is_tablet),
    column("totals.count.faulty", "Faulty", hidden: layout.is_tablet),
    column("rate", "Raw rate", numeric: true, has_data: false),
    column("status", "Status", cell_class: "may-wrap", has_data: false),
    column("figures", "Figures", has_data: false),
    data_table.actions_column("Closing", width: 150),
  ]
  live table = data_table.table(@summaries, summary => "{summary.totals.week}", @columns)

  <title>"Weeks"</title>
  <header>
    <hgroup>
      <h1>"Weeks"</h1>
      <p>"Once a quality lead closes a week, its tallies and figures are final."</p>
    </hgroup>
  </header>
  <data_table.Table table={@table} label="Weeks">
    view cell(summary, field) { <WeekCell summary={summary} field={field}/> }
  </data_table.Table>
  if @summaries.size > 10 { <data_table.Footer table={@table}/> }
}

view WeekCell(summary: Summary, field: Str) {
  Totals { week, tallies, count, figures, .. } = summary.totals

  // A link to the current week doesn't name it, so that its screen goes on following the calendar.
  is_current = week == summary.this_week
  tallies_link: Href = if is_current { "/tallies" } else { "/tallies?week={week}" }
  made_link = figures_link(week, summary.this_week)
  compare_link: Href = if is_current { "/?weeks=1" } else { "/?through={week}&weeks=1" }

  match field {
    "totals.week" => <a href={tallies_link}>{week_name(week)}</a>
    "dates" => "{dates_text(week, week)}"
    "totals.tallies" => "{tallies.with_commas()}"
    "totals.count.examined" => "{count?.examined.with_commas() else "–"}"
    "totals.count.faulty" => "{count?.faulty.with_commas() else "–"}"
    "rate" => if count is some(checked) {
      <a href={compare_link} title="Compare the lines in this week">{count_rate_text(checked)}</a>
    } else {
      "–"
    }
    "status" => if summary.closing is some(closing) {
      <span class="status">{closing_text(closing)}</span>
    } else {
      <span class="status success">"Open"</span>
    }
    "figures" => if figures.missing > 0 {
      <a class="warning" href={made_link}>"{figures.missing.with_commas()} missing"</a>
    } else if figures.entered > 0 {
      <a href={made_link}>"Complete"</a>
    } else {
      "–"
    }
    else => if summary.may_close { <CloseButton summary={summary} class="small"/> }
  }
}

pub fn closing_text(closing: Closing) -> Text {
  "Closed by {closing.lead} on {locale.moment_date(closing.at, :month_and_day)}"
}

pub view CloseButton(summary: Summary, ...button) {
  live decision = calls.deciding_on(summary.totals)
  live name = week_name(summary.totals.week)

  <button
    on.click={
      if await dialog.confirm(
        "Close {@name}?",
        detail: closing_warning(summary),
        accept: "Close it for good",
        is_destructive: true,
      ) {
        await Server.weeks.close(@decision.seen)
      }
    }
    ...
  >
    <Icon name={icons.lock}/>"Close {@name}"
  </button>
}

fn closing_warning(summary: Summary) -> Text {
  Totals { week, tallies, figures, .. } = summary.totals
  opening = if week < summary.this_week { "" } else { "This week isn't over yet. " }
  lack = if figures.missing == 0 {
    ""
  } else {
    " {figures.missing.with_noun("figure is", "figures are")} missing, so it will never count by pieces made."
  }

  "{opening}It has {tallies.with_noun("tally", "tallies")}. Nobody will be able to add, amend or withdraw one for {dates_text(week, week)}, or change its figures, and a week can't be reopened.{lack}"
}
