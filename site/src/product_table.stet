// The counts behind the chart, with a row for each product and a column for each line.
import extra/data_table { column }
import ../../share/sampling { few_pieces }
import ../../src/comparison { ProductCounts }
import ../../src/counts { Count }
import ./wording { count_rate_text, count_text }

pub view ProductTable(products: List<ProductCounts>, lines: List<Text>) {
  live columns = [column("product", "Product"), column("rate", "Whole workshop")]
    + List.filled_by(lines.size, at => column("{at}", lines[at], numeric: true, has_data: false))
  live table = data_table.table(products, row => row.product, @columns, default_sort: "-rate")

  <section id="products">
    <h2>"Product by product"</h2>
    <data_table.Table table={@table} label="Fault rates by product and line" class="pin-first">
      view cell(row, field) {
        if field == "product" {
          "{row.product} "
          if not row.is_in_mix { <span class="badge left-out">"Left out"</span> }
        } else if field.to_int() is some(at) {
          <CountCell count={row.by_line.get(at) else none}/>
        } else {
          <CountCell count={row.total}/>
        }
      }
    </data_table.Table>
    if products.size > 10 { <data_table.Footer table={@table}/> }
  </section>
}

view CountCell(count: Count?) {
  if count is some(checked) {
    <div>
      if checked.examined < few_pieces { <span class="badge warning">"Few pieces"</span> " " }
      <b>{count_rate_text(checked)}</b>
      " "
      <small class="muted">{count_text(checked)}</small>
    </div>
  } else {
    <span class="muted">"Not checked"</span>
  }
}
