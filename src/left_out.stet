// Why a product is left out of the mix: the lines that it wasn't checked on.
import extra/text_order
import ./counts { Cell, Pool }

// `unchecked_on` has the compared lines with no tally of it, and `not_made_on` those of them whose
// figures say that they made none. `made_unchecked_on` has any line that has output and no tally.
pub data LeftOut {
  key product: Text,
  unchecked_on: List<Text>,
  not_made_on: List<Text>,
  made_unchecked_on: List<Text>,
}

pub fn explained(pool: Pool, lines: [Text], product: Text) -> LeftOut {
  claim result.product == product and result.is_true_of(pool, lines)

  unchecked_on = lines.filter(line => pool.get(line, product) is none)
  not_made_on = unchecked_on.filter(line => pool.made.get((line, product)) == 0)
  LeftOut { product, unchecked_on, not_made_on, made_unchecked_on: unchecked_makers(pool, product) }
}

fn unchecked_makers(pool: Pool, product: Text) -> List<Text> {
  claim every line: Text { result.has(line) == is_made_unchecked(pool, (line, product)) }

  var lines = List<Text>()
  for cell, made in pool.made {
    invariant every line: Text {
      lines.has(line)
        == (is_made_unchecked(pool, (line, product)) and not _rest.has((line, product)))
    }

    if cell.1 == product and made > 0 and not pool.cells.has(cell) { lines.push(cell.0) }
  }

  text_order.sort_by(edit lines, line => line)
  lines
}

// ## What the claims say

pub spec fn LeftOut.is_true_of(self, pool: Pool, lines: [Text]) -> Bool {
  @unchecked_on == lines.filter(line => not pool.cells.has((line, @product))) and every line: Text {
    @made_unchecked_on.has(line) == is_made_unchecked(pool, (line, @product))
  }
}

spec fn is_made_unchecked(pool: Pool, cell: Cell) -> Bool {
  pool.output_of(cell) > 0 and not pool.cells.has(cell)
}
