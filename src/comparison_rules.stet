// What has to be true of the overview that the server sends. Only claims use this file.
part of comparison

// Says that every line is offered, unless it's retired and has no tallies, and which are compared.
spec fn are_line_choices(choices: [LineChoice], db: State, pool: Pool, set_aside: [Text]) -> Bool {
  (every it in choices {
    catalog.listed(db, :line, it.id)?.name == it.name
      and (it.status is :compared) == (pool.has_line(it.name) and not set_aside.has(it.id))
  })
    and every id: Text {
      if catalog.listed(db, :line, id) is some(line) {
        choices.any(it => it.id == id) == (not line.is_retired or pool.has_line(line.name))
      }
    }
}

// Says that every product is there, unless it's retired and has no output.
spec fn are_product_names(names: [Text], db: State, pool: Pool) -> Bool {
  every name: Text {
    names.has(name) == any id: Text {
      catalog.listed(db, :product, id) is some(it)
        and it.name == name
        and (not it.is_retired or pool.has_product(name) or has_been_made(pool, name))
    }
  }
}

spec fn has_been_made(pool: Pool, product: Text) -> Bool {
  any cell, made in pool.made { cell.1 == product and made > 0 }
}

spec fn Overview.compared_lines(self) -> [Text] {
  @choices.filter(it => it.status is :compared).map(it => it.name)
}

spec fn Overview.product_names(self) -> [Text] { @products.map(it => it.product) }

// The claims of `fairness.compare` say what the mix and the standings are.
spec fn Overview.has_comparison_of(self, pool: Pool) -> Bool {
  found = fairness.compare(pool, @compared_lines(), @product_names())
  @mix == found.mix
    and @left_out.map(it => it.product) == found.left_out
    and ranking.is_ranking_of(@lines, found.standings)
    and explanations.are_reversals_of(@reversals, pool, @product_names(), found.standings)
}

// What wasn't checked on a line is named, and is sent as none, so never as faultless.
spec fn Overview.has_counts_of(self, pool: Pool) -> Bool {
  (every row in @products { row.is_true_of(pool, @lines, @mix) })
    and every it in @left_out { it.is_true_of(pool, @compared_lines()) }
}

spec fn LeftOut.is_true_of(self, pool: Pool, lines: [Text]) -> Bool {
  @unchecked_on == lines.filter(line => not pool.cells.has((line, @product))) and every line: Text {
    @made_unchecked_on.has(line) == is_made_unchecked(pool, (line, @product))
  }
}

spec fn is_made_unchecked(pool: Pool, cell: Cell) -> Bool {
  pool.output_of(cell) > 0 and not pool.cells.has(cell)
}

// Each raw rate is the line's faulty pieces over its examined ones, and each weight is the pieces
// examined.
spec fn Overview.goes_by_counts(self) -> Bool {
  (every it in @lines { fractions.is_rounded_from(it.raw.rate, it.count.ratio()) })
    and every it in @mix { it.output == it.count.examined }
}

spec fn ProductCounts.is_true_of(self, pool: Pool, lines: [LineRates], mix: [Portion]) -> Bool {
  pool.is_product_total(@product, @total)
    and @by_line == lines.map(line => pool.cells.get((line.name, @product)))
    and @is_in_mix == any portion in mix { portion.product == @product }
    and @output == pool.output_where((_, it) => it == @product)
    and @outputs.size == lines.size
    and every at, line in lines { is_output_of(@outputs[at], pool, (line.name, @product)) }
}

spec fn is_output_of(sent: LineOutput?, pool: Pool, cell: Cell) -> Bool {
  output = sent else return not pool.made.has(cell)
  pool.made.has(cell)
    and output.pieces == pool.output_of(cell)
    and output.is_more_examined_than_made == (pool.examined_of(cell) > pool.made_of(cell))
}

// No pair is sent without its caveat if most of either line's output was left out of the mix.
spec fn Overview.overstates_nothing(self, pool: Pool) -> Bool {
  every it in @reversals {
    it.covers_under_half
      or not (is_mostly_left_out(pool, it.better.line, @mix)
        or is_mostly_left_out(pool, it.worse.line, @mix))
  }
}

spec fn is_mostly_left_out(pool: Pool, line: Text, mix: [Portion]) -> Bool {
  kept = fairness.own_output(pool, line, mix)
  pool.output_where((it, _) => it == line) - kept > kept
}

spec fn Overview.repeats_nothing(self) -> Bool {
  @compared_lines().all_distinct(it => it)
    and @product_names().all_distinct(it => it)
    and @reversals.all_distinct(it => it.lines())
}
