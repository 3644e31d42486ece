// One week's figures of pieces made, which everyone sees and a lead enters.
import icons { Icon }
import extra/data_table { column }
import ../../share/calendar { Week, week_name }
import ../../src/catalog { Entry }
import ../../src/figures { Row }
import ../../src/weeks
import ./figure_form { FigureDialog }
import ./layout { Shell, is_long_table }
import ./table_toolbar { TableToolbar, searched_table }
import ./week_header { WeekHeader }
import ./wording { complete_weeks_text }

view FiguresScreen(edit week: Week? = none) at "/made" in Shell {
  live sheet = await Server.figures.sheet(@week)
  live summary = await Server.weeks.summary(@week)

  // This holds the week too, so that what's typed on Sunday night isn't saved in the next one.
  var entering: (Week, Entry)? = none

  <title>"Pieces made"</title>
  <WeekHeader
    title="Pieces made in {week_name(@sheet.week)}"
    contents="figures"
    week={@sheet.week}
    this_week={@sheet.this_week}
    summary={@summary}
    on.step={@week = value}
  />
  if @summary.closing is none and not @sheet.open_lines.is_empty() {
    <section id="open-lines">
      <h2>"Enter a line's figures"</h2>
      <div class="row">
        for line in @sheet.open_lines {
          <button
            aria-label="Enter figures for {line.name}"
            on.click={@entering = (@sheet.week, line)}
          >
            <Icon name={icons.pencil}/>{line.name}
          </button>
        }
      </div>
    </section>
  }

  <FigureTable rows={@sheet.rows}/>
  if @entering is some((entered_week, line)) {
    <FigureDialog week={entered_week} line={line} on.close={@entering = none}/>
  }
}

view FigureTable(rows: List<Row>) {
  live columns = [
    column("line", "Line", filter: true),
    column("product", "Product", filter: true),
    column("figure", "Pieces made"),
  ]
  live searched =
    searched_table(rows, row => row.id, @columns, cell_text, default_sort: "line,product")

  <section>
    <h2>"Figures"</h2>
    <p class="muted">{complete_weeks_text}</p>
    <TableToolbar table={@searched.table} is_needed={is_long_table(rows.size)}/>
    <data_table.Table
      table={@searched.table}
      label="Figures"
      empty="No figures in this week."
      cards={false}
    >
      view cell(row, field) {
        text = cell_text(row, field)
        match (field, row.figure) {
          ("figure", none) => <span class="badge warning">{text}</span>
          ("figure", some(0)) => <span class="muted">{text}</span>
          else => "{text}"
        }
      }
    </data_table.Table>
    if is_long_table(rows.size) { <data_table.Footer table={@searched.table}/> }
  </section>
}

// The cells and the search both use this, so that a search goes by what's shown.
fn cell_text(row: Row, field: Str) -> Text {
  match (field, row.figure) {
    ("line", _) => row.line
    ("product", _) => row.product
    (_, none) => "Missing"
    (_, some(0)) => "Not made"
    (_, some(figure)) => figure.with_commas()
  }
}
