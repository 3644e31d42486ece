// The rows of Compare's product table.
import fields
import ./catalog
import ./counts { Cell, Count, Pool }
import ./fairness { Portion }
import ./pooling
import ./ranking { LineRates }
import ./state { State }

pub data LineOutput { pieces: Int, is_more_examined_than_made: Bool }

// `total`, its `rate` and `output` are for the whole workshop. `by_line` and `outputs` follow the
// overview's `lines`, and a line's output is none if it has no figure that counts.
pub data ProductCounts {
  product: Text,
  product_id: Text,
  is_in_mix: Bool,
  total: Count?,
  rate: F64?,
  output: Int,
  by_line: List<Count?>,
  outputs: List<LineOutput?>,
}

pub ProductCounts is fields.Fields

// The table's products, by name. A raw rate adds up the pool's counts name by name, so it relies on
// each coming once, as a map's keys do.
pub fn product_ids(db: State, pool: Pool) -> Map<Text, Text> {
  claim are_product_names(result.keys(), db, pool)
  claim every name, id in result { catalog.listed(db, :product, id)?.name == name }
  claim if pooling.has_only_listed(pool, db) { pool.has_only(result.keys()) }

  shown = catalog.entries(db, :product).filter(
    it => not it.is_retired
      or pool.product_total(it.name) is not none
      or pool.has_figure_above_zero(it.name)
  )
  prove are_product_names(shown.map(it => Text(it.name)), db, pool)
  ids = Map.of(shown, it => (Text(it.name), it.id))
  prove every name: Text {
    ids.keys().has(name) == shown.map(it => Text(it.name)).has(name)
  }

  ids
}

pub fn product_counts(
  pool: Pool,
  product: Text,
  product_id: Text,
  lines: [LineRates],
  mix: [Portion],
) -> ProductCounts {
  claim result.product == product and result.product_id == product_id
  claim result.is_true_of(pool, lines, mix)

  total = pool.product_total(product)
  ProductCounts {
    product,
    product_id,
    is_in_mix: mix.any(portion => portion.product == product),
    total,
    rate: total?.rate().to_float(),
    output: (total?.examined else 0) + pool.unexamined_of_product(product),
    by_line: lines.map(line => pool.get(line.name, product)),
    outputs: lines.map(line => line_output(pool, (line.name, product))),
  }
}

fn line_output(pool: Pool, cell: Cell) -> LineOutput? {
  claim is_output_of(result, pool, cell)

  made = try pool.made.get(cell)
  examined = pool.cells.get(cell)?.examined else 0
  LineOutput { pieces: max(made, examined), is_more_examined_than_made: examined > made }
}

// ## What the claims say

// Says that every product is there, unless it's retired and has no output.
pub spec fn are_product_names(names: [Text], db: State, pool: Pool) -> Bool {
  every name: Text {
    names.has(name) == any id: Text {
      catalog.listed(db, :product, id) is some(it)
        and it.name == name
        and (not it.is_retired or pool.has_product(name) or has_been_made(pool, name))
    }
  }
}

spec fn has_been_made(pool: Pool, product: Text) -> Bool {
  any cell, made in pool.made { cell.1 == product and made > 0 }
}

pub spec fn ProductCounts.is_true_of(self, pool: Pool, lines: [LineRates], mix: [Portion]) -> Bool {
  pool.is_product_total(@product, @total)
    and @by_line == lines.map(line => pool.cells.get((line.name, @product)))
    and @is_in_mix == any portion in mix { portion.product == @product }
    and @output == pool.output_where((_, it) => it == @product)
    and @outputs.size == lines.size
    and every at, line in lines { is_output_of(@outputs[at], pool, (line.name, @product)) }
}

spec fn is_output_of(sent: LineOutput?, pool: Pool, cell: Cell) -> Bool {
  output = sent else return not pool.made.has(cell)
  pool.made.has(cell)
    and output.pieces == pool.output_of(cell)
    and output.is_more_examined_than_made == (pool.examined_of(cell) > pool.made_of(cell))
}
