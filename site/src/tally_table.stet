// A week's tallies, to sort, search and filter.
import fields
import locale
import extra/data_table { column }
import ../../src/tallies { ListedTally }
import ./wording { rate_text }

data Row {
  id: Text,
  line: Text,
  product: Text,
  examined: Int,
  faulty: Int,
  rate: F64,
  checker: Text,
  note: Text,
  reported_at: Moment,
}

Row is fields.Fields

fn row_of(listed: ListedTally) -> Row {
  ListedTally { tally, line, product, checker, reported_at, .. } = listed
  (examined, faulty) = (tally.report.examined, tally.report.faulty)
  rate = F64(faulty) / F64(examined)
  Row {
    id: tally.id,
    line,
    product,
    examined,
    faulty,
    rate,
    checker,
    note: tally.report.note,
    reported_at,
  }
}

pub view TallyTable(tallies: [ListedTally], shows_checkers: Bool) {
  live columns = [
    column("product", "Product", filter: true),
    column("line", "Line", filter: true),
    column("examined", "Examined"),
    column("faulty", "Faulty"),
    column("rate", "Rate"),
    column("checker", "Checker", filter: true),
    column("reported_at", "Reported"),
    column("note", "Note", sortable: false, cell_class: "wrap"),
  ].filter(it => shows_checkers or it.field != "checker")
  live table = data_table.table(tallies.map(row_of), row => row.id, @columns)
  live matching = @table.matching_rows()

  if shows_checkers and not tallies.is_empty() { <data_table.Toolbar table={@table}/> }
  <data_table.Table table={@table} label="Tallies" empty="No tallies in this week.">
    view cell(row, field) {
      match field {
        "examined" => "{row.examined.with_commas()}"
        "faulty" => "{row.faulty.with_commas()}"
        "rate" => "{rate_text(row.rate)}"
        "reported_at" => "{locale.date_time(row.reported_at, :month_and_day)}"
        else => "{@table.cell_text(row, field)}"
      }
    }
  </data_table.Table>
  if not @matching.is_empty() {
    examined = @matching.sum(row => row.examined).with_commas()
    faulty = @matching.sum(row => row.faulty).with_commas()
    <p class="muted totals">
      "{@matching.size.with_noun("tally", "tallies")}: {examined} examined, {faulty} faulty"
    </p>
  }
  if tallies.size > 10 { <data_table.Footer table={@table}/> }
}
