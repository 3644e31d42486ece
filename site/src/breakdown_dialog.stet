// The list of the tallies behind a count.
import locale
import extra/data_table { column }
import widgets/dialog
import ../../share/calendar { Week, week_name }
import ../../src/breakdown { Row }
import ../../src/periods { Basis, Period, WeekCount }
import ./layout { is_long_table }
import ./wording { amended_text, count_rate_text, count_text, dates_text }

// `line_id` is none for the whole workshop.
pub view BreakdownDialog(
  product_id: Text,
  line_id: Text?,
  through: Week?,
  week_count: WeekCount,
  basis: Basis,
  period: Period,
  on.close,
) {
  live latest = Server.breakdown.list(through, week_count, basis, product_id, line_id)

  <dialog.Dialog class="breakdown" aria-label="Tallies behind the count" on.close={on.close()}>
    <header>
      if @latest is some(found) {
        place = found.subject.line.map(line => "on {line}") else "in the whole workshop"
        <h2>"{found.subject.product} {place}, {dates_text(period.first, period.last)}"</h2>
      } else if @latest.failure is some(error) {
        <h2>{error.message}</h2>
      } else {
        <h2>"Finding the tallies…"</h2>
      }
      <button on.click={on.close()}>"Close"</button>
    </header>
    if basis is :made {
      <p class="muted">"By pieces made, only complete weeks count."</p>
    }
    if @latest is some(found) {
      if found.total is some(total) {
        <RowTable rows={found.rows}/>
        <p class="total" role="status">
          "Total: {count_text(total, basis)} ({count_rate_text(total)})"
        </p>
      } else {
        <p class="empty" role="status">"There are no tallies behind this count."</p>
      }
    }
  </dialog.Dialog>
}

view RowTable(rows: List<Row>) {
  live columns = [
    column("week", "Week", sortable: false),
    column("line", "Line", sortable: false, cell_class: "wrap"),
    column("count.examined", "Examined", sortable: false),
    column("count.faulty", "Faulty", sortable: false),
    column("rate", "Rate", numeric: true, has_data: false),
    column("checker", "Checker", cell_class: "wrap", has_data: false),
    column("reported_at", "Reported", cell_class: "wrap", has_data: false),
    column("note", "Note", cell_class: "wrap", has_data: false),
  ]
  live table = data_table.table(rows, row => row.details?.id else "{row.week} {row.line}", @columns)

  if rows.any(row => row.details is none) {
    <p class="muted">
      "Other checkers' tallies are added up for each week and line. A quality lead can see each one."
    </p>
  }
  <data_table.Table table={@table} label="Tallies" class="in-pane">
    view cell(row, field) {
      match field {
        "week" => "{week_name(row.week)}"
        "line" => "{row.line}"
        "count.examined" => "{row.count.examined.with_commas()}"
        "count.faulty" => "{row.count.faulty.with_commas()}"
        "rate" => "{count_rate_text(row.count)}"
        else => <DetailCell row={row} field={field}/>
      }
    }
  </data_table.Table>
  if is_long_table(rows.size) {
    <data_table.Footer table={@table} label="Pages of tallies"/>
  }
}

view DetailCell(row: Row, field: Str) {
  if row.details is some(details) {
    match field {
      "checker" => "{details.checker}"
      "reported_at" => "{locale.date_time(details.reported_at, :month_and_day)}"
      else => <div class="note">
        "{details.note}"
        if details.first_reported_as is some(original) {
          " " <small class="muted amended">{amended_text(original)}</small>
        }
      </div>
    }
  } else if field == "checker" {
    <span class="muted">"Other checkers"</span>
  }
}
