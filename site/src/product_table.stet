// The counts behind the chart, with a row for each product and a column for each line.
import router
import extra/data_table { column }
import ../../share/sampling { few_pieces }
import ../../src/counts { Count }
import ../../src/line_choices { LineChoice }
import ../../src/periods { Basis }
import ../../src/product_rows { LineOutput, ProductCounts }
import ./layout { is_long_table }
import ./wording { count_rate_text, count_text }

pub view ProductTable(products: List<ProductCounts>, lines: List<LineChoice>, basis: Basis) {
  live columns = [column("product", "Product"), column("rate", "Whole workshop")] + List.filled_by(
    lines.size,
    at => column("{at}", lines[at].name, numeric: true, has_data: false),
  )
  live table = data_table.table(products, row => row.product, @columns, default_sort: "-rate")

  <section id="products">
    <h2>"Product by product"</h2>
    if basis is :made {
      <p class="muted">
        "Each rate is of the pieces examined. An output is the pieces made, or those examined if that's more."
      </p>
    }
    <data_table.Table table={@table} label="Fault rates by product and line" class="pin-first">
      view cell(row, field) {
        if field == "product" {
          "{row.product} "
          if not row.is_in_mix { <span class="badge left-out">"Left out"</span> }
        } else if field.to_int() is some(at) {
          line = lines.get(at) else return
          <CountCell
            subject="{row.product} on {line.name}"
            address="/?product={row.product_id}&line={line.id}"
            count={row.by_line.get(at) else none}
            output={row.outputs.get(at) else none}
            basis={basis}
          />
        } else {
          <CountCell
            subject="{row.product} in the whole workshop"
            address="/?product={row.product_id}"
            count={row.total}
            output={whole_output(row, basis)}
            basis={basis}
          />
        }
      }
    </data_table.Table>
    if is_long_table(products.size) { <data_table.Footer table={@table}/> }
  </section>
}

fn whole_output(row: ProductCounts, basis: Basis) -> LineOutput? {
  if basis is :examined or row.output == 0 { return none }
  LineOutput { pieces: row.output, is_more_examined_than_made: false }
}

view CountCell(subject: Str, address: Href, count: Count?, output: LineOutput?, basis: Basis) {
  if count is some(checked) {
    <div>
      is_few = checked.examined < few_pieces
      (rate, counts) = (count_rate_text(checked), count_text(checked, basis))
      <button
        class="plain count"
        aria-label="{if is_few { "Few pieces " } else { "" }}{rate} {counts}: the tallies of {subject}"
        aria-haspopup="dialog"
        on.click={router.step(router.with_current_query(address))}
      >
        if is_few { <span class="badge warning">"Few pieces"</span> " " }
        <b>{rate}</b> " " <small class="muted">{counts}</small>
      </button>
      if output is some(made) { " " <OutputText output={made}/> }
    </div>
  } else if output is some(made) and made.pieces > 0 {
    <div>"Made but not checked " <OutputText output={made}/></div>
  } else if output is not none {
    <span class="muted">"Not made"</span>
  } else {
    <span class="muted">"Not checked"</span>
  }
}

view OutputText(output: LineOutput) {
  <small class="muted">"Output: {output.pieces.with_commas()}"</small>
  if output.is_more_examined_than_made {
    " " <span class="badge warning">"More examined than made"</span>
  }
}
