// What has to be true of the overview that the server sends. Only claims use this file.
part of comparison

spec fn Overview.compared_lines(self) -> [Text] {
  @choices.filter(it => it.status is :compared).map(it => it.name)
}

spec fn Overview.product_names(self) -> [Text] { @products.map(it => it.product) }

// The claims of `fairness.compare` say what the mix and the standings are.
spec fn Overview.has_comparison_of(self, pool: Pool) -> Bool {
  found = fairness.compare(pool, @compared_lines(), @product_names())
  @mix == found.mix
    and @left_out.map(it => it.product) == found.left_out
    and ranking.is_ranking_of(@lines, found.standings)
    and explanations.are_reversals_of(@reversals, pool, @product_names(), found.standings)
}

// What wasn't checked on a line is named, and is sent as none, so never as faultless.
spec fn Overview.has_counts_of(self, pool: Pool) -> Bool {
  (every row in @products { row.is_true_of(pool, @lines, @mix) })
    and every it in @left_out { it.is_true_of(pool, @compared_lines()) }
}

// Each raw rate is the line's faulty pieces over its examined ones, and each weight is the pieces
// examined.
spec fn Overview.goes_by_counts(self) -> Bool {
  (every it in @lines { fractions.is_rounded_from(it.raw.rate, it.count.ratio()) })
    and every it in @mix { it.output == it.count.examined }
}

// No pair is sent without its caveat if most of either line's output was left out of the mix.
spec fn Overview.overstates_nothing(self, pool: Pool) -> Bool {
  every it in @reversals {
    it.covers_under_half
      or not (is_mostly_left_out(pool, it.better.line, @mix)
        or is_mostly_left_out(pool, it.worse.line, @mix))
  }
}

spec fn is_mostly_left_out(pool: Pool, line: Text, mix: [Portion]) -> Bool {
  kept = fairness.own_output(pool, line, mix)
  pool.output_where((it, _) => it == line) - kept > kept
}

spec fn Overview.repeats_nothing(self) -> Bool {
  @compared_lines().all_distinct(it => it)
    and @product_names().all_distinct(it => it)
    and @reversals.all_distinct(it => it.lines())
}
