// Every week's totals, and whether it's closed.
import extra/data_table { column }
import ../../share/calendar { week_name }
import ../../src/weeks { Summary, Totals }
import ./closing { CloseButton, closing_text }
import ./layout { Shell, is_long_table }
import ./week_links { week_link }
import ./wording { count_rate_text, dates_text }

view WeeksScreen() at "/weeks" in Shell {
  live summaries = await Server.weeks.list()
  live columns = [
    column("totals.week", "Week"),
    column("dates", "Dates", cell_class: "may-wrap", has_data: false),
    column("totals.tallies", "Tallies", hidden: layout.is_tablet),
    column("totals.count.examined", "Examined", hidden: layout.is_tablet),
    column("totals.count.faulty", "Faulty", hidden: layout.is_tablet),
    column("rate", "Raw rate", numeric: true, has_data: false),
    column("status", "Status", cell_class: "may-wrap", has_data: false),
    column("figures", "Figures", has_data: false),
    data_table.actions_column("Closing", width: 150),
  ]
  live table = data_table.table(@summaries, summary => "{summary.totals.week}", @columns)

  <title>"Weeks"</title>
  <header>
    <hgroup>
      <h1>"Weeks"</h1>
      <p>"Once a quality lead closes a week, its tallies and figures are final."</p>
    </hgroup>
  </header>
  <data_table.Table table={@table} label="Weeks">
    view cell(summary, field) { <WeekCell summary={summary} field={field}/> }
  </data_table.Table>
  if is_long_table(@summaries.size) { <data_table.Footer table={@table}/> }
}

view WeekCell(summary: Summary, field: Str) {
  Totals { week, tallies, count, figures, .. } = summary.totals
  tallies_link = week_link(:tallies, week, summary.this_week)
  made_link = week_link(:made, week, summary.this_week)
  compare_link = week_link(:compare, week, summary.this_week)

  match field {
    "totals.week" => <a href={tallies_link}>{week_name(week)}</a>
    "dates" => "{dates_text(week, week)}"
    "totals.tallies" => "{tallies.with_commas()}"
    "totals.count.examined" => "{count?.examined.with_commas() else "–"}"
    "totals.count.faulty" => "{count?.faulty.with_commas() else "–"}"
    "rate" => if count is some(checked) {
      <a href={compare_link} title="Compare the lines in this week">{count_rate_text(checked)}</a>
    } else {
      "–"
    }
    "status" => if summary.closing is some(closing) {
      <span class="status">{closing_text(closing)}</span>
    } else {
      <span class="status success">"Open"</span>
    }
    "figures" => if figures.missing > 0 {
      <a class="warning" href={made_link}>"{figures.missing.with_commas()} missing"</a>
    } else if figures.entered > 0 {
      <a href={made_link}>"Complete"</a>
    } else {
      "–"
    }
    else => if summary.may_close { <CloseButton summary={summary} class="small"/> }
  }
}
