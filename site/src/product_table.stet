// The counts behind the chart, with a row for each product and a column for each line.
import router
import extra/data_table { column }
import ../../share/sampling { few_pieces }
import ../../src/counts { Count }
import ../../src/line_choices { LineChoice }
import ../../src/periods { Basis }
import ../../src/product_rows { ProductCounts }
import ./layout { is_long_table }
import ./wording { count_rate_text, count_text }

pub view ProductTable(products: List<ProductCounts>, lines: List<LineChoice>, basis: Basis) {
  live columns = [column("product", "Product"), column("rate", "Whole workshop")] + List.filled_by(
    lines.size,
    at => column(line_field(at), lines[at].name, numeric: true, has_data: false),
  )
  live table = data_table.table(products, row => row.product, @columns, default_sort: "-rate")

  <section id="products">
    <h2>"Product by product"</h2>
    if basis is :made {
      <p class="muted">
        "Each rate is of the pieces examined. An output is the pieces made, or those examined if that's more."
      </p>
    }
    <data_table.Table table={@table} label="Fault rates by product and line" class="pin-first">
      view cell(row, field) {
        if field == "product" {
          "{row.product} "
          if not row.is_in_mix { <span class="badge left-out">"Left out"</span> }
        } else if line_position(field) is some(at) {
          line = lines.get(at) else return
          output = row.outputs.get(at) else none
          <CountCell
            subject="{row.product} on {line.name}"
            address="/?product={row.product_id}&line={line.id}"
            count={row.by_line.get(at) else none}
            output={output?.pieces}
            is_more_examined_than_made={output?.is_more_examined_than_made else false}
            basis={basis}
          />
        } else {
          <CountCell
            subject="{row.product} in the whole workshop"
            address="/?product={row.product_id}"
            count={row.total}
            output={workshop_output(row, basis)}
            basis={basis}
          />
        }
      }
    </data_table.Table>
    if is_long_table(products.size) { <data_table.Footer table={@table}/> }
  </section>
}

// data_table knows a column only by a text, its field. A row's counts and outputs are lists in the
// order of the lines, so a line's column has its position for that, which no named field can match.
fn line_field(position: Int) -> Text { "{position}" }
fn line_position(field: Str) -> Int? { field.to_int() }

// The server sends 0 both for figures of zero and for none, so this cell never reads "Not made".
fn workshop_output(row: ProductCounts, basis: Basis) -> Int? {
  if basis is :made and row.output > 0 { row.output } else { none }
}

view CountCell(
  subject: Str,
  address: Href,
  count: Count?,
  output: Int?,
  basis: Basis,
  is_more_examined_than_made: Bool = false,
) {
  if count is some(checked) {
    <div>
      is_few = checked.examined < few_pieces
      (rate, counts) = (count_rate_text(checked), count_text(checked, basis))
      <button
        class="plain count"
        aria-label="{if is_few { "Few pieces " } else { "" }}{rate} {counts}: the tallies of {subject}"
        aria-haspopup="dialog"
        on.click={router.step(router.with_current_query(address))}
      >
        if is_few { <span class="badge warning">"Few pieces"</span> " " }
        <b>{rate}</b> " " <small class="muted">{counts}</small>
      </button>
      if output is some(pieces) { " " <OutputText pieces={pieces}/> }
      if is_more_examined_than_made {
        " " <span class="badge warning">"More examined than made"</span>
      }
    </div>
  } else if output is some(pieces) and pieces > 0 {
    <div>"Made but not checked " <OutputText pieces={pieces}/></div>
  } else if output is not none {
    <span class="muted">"Not made"</span>
  } else {
    <span class="muted">"Not checked"</span>
  }
}

view OutputText(pieces: Int) {
  <small class="muted">"Output: {pieces.with_commas()}"</small>
}
