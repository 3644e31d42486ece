// A week's tallies, to sort, search and filter.
import calls
import locale
import extra/data_table { column }
import widgets/dialog
import ../../src/tallies { ListedTally, Tally }
import ./layout { is_long_table }
import ./table_toolbar { TableToolbar, searched_table }
import ./wording { amended_text, rate_text }

pub view TallyTable(tallies: List<ListedTally>, shows_checkers: Bool, on.amend: Tally) {
  live columns = [
    column("product", "Product", filter: true),
    column("line", "Line", filter: true),
    column("tally.report.examined", "Examined"),
    column("tally.report.faulty", "Faulty"),
    column("rate", "Rate", hidden: layout.is_tablet),
    column("checker", "Checker", filter: true),
    column("reported_at", "Reported", hidden: layout.is_tablet),
    column("tally.report.note", "Note", sortable: false, cell_class: "wrap"),
    data_table.actions_column("Changes", width: 170),
  ].filter(it => shows_checkers or it.field != "checker")
  live searched = searched_table(tallies, row => row.tally.id, @columns, cell_text)
  live matching = @searched.table.matching_rows()

  <TableToolbar table={@searched.table} is_needed={shows_checkers and not tallies.is_empty()}/>
  <data_table.Table table={@searched.table} label="Tallies" empty="No tallies in this week.">
    view cell(row, field) {
      match field {
        "tally.report.note" => {
          "{row.tally.report.note}"
          if row.first_reported_as is some(original) {
            <small class="muted amended">{amended_text(original)}</small>
          }
        }
        "actions" => if row.may_change {
          <TallyButtons row={row} on.amend={on.amend(row.tally)}/>
        }
        else => "{cell_text(row, field)}"
      }
    }
  </data_table.Table>
  if not @matching.is_empty() {
    examined = @matching.sum(row => row.tally.report.examined).with_commas()
    faulty = @matching.sum(row => row.tally.report.faulty).with_commas()
    <p class="muted">
      "{@matching.size.with_noun("tally", "tallies")}: {examined} examined, {faulty} faulty"
    </p>
  }
  if is_long_table(tallies.size) { <data_table.Footer table={@searched.table}/> }
}

// The cells and the search both use this, so that a search goes by what's shown.
fn cell_text(row: ListedTally, field: Str) -> Text {
  match field {
    "product" => row.product
    "line" => row.line
    "tally.report.examined" => row.tally.report.examined.with_commas()
    "tally.report.faulty" => row.tally.report.faulty.with_commas()
    "rate" => rate_text(row.rate)
    "checker" => row.checker
    "reported_at" => locale.date_time(row.reported_at, :month_and_day)
    "tally.report.note" =>
      "{row.tally.report.note} {row.first_reported_as.map(amended_text) else ""}"
    else => ""  // Buttons don't count.
  }
}

view TallyButtons(row: ListedTally, on.amend) {
  live decision = calls.deciding_on(row.tally)
  live subject = "{row.product} on {row.line}"

  <button class="ghost small" aria-label="Amend {@subject}" on.click={on.amend()}>"Amend"</button>
  <button
    class="ghost small"
    aria-label="Withdraw {@subject}"
    on.click={
      question = "Withdraw your tally of {@subject}?"
      if await dialog.confirm(question, accept: "Withdraw", is_destructive: true) {
        await Server.tallies.withdraw(@decision.seen)
      }
    }
  >
    "Withdraw"
  </button>
}
