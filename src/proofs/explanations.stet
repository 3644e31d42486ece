// Explaining each position that `reversed_pairs` gives is enough to send each pair, and just once.
part of explanations

spec fn follows(sent: [Reversal], positions: [(Int, Int)], standings: [Standing]) -> Bool {
  sent.size == positions.size and every at, pair in positions {
    reversals.is_reversed_at(standings, pair.0, pair.1)
      and sent[at].lines() == (standings[pair.0].line, standings[pair.1].line)
  }
}

proof fn repeats_no_pair(sent: [Reversal], positions: [(Int, Int)], standings: [Standing]) {
  require follows(sent, positions, standings), positions.all_distinct(pair => pair)
  claim if standings.all_distinct(it => it.line) { sent.all_distinct(it => it.lines()) }
}

proof fn is_true_at(sent: Reversal, pool: Pool, products: [Text], all: [Standing], i: Int, j: Int) {
  require reversals.is_reversed_at(all, i, j), sent.explains(pool, products, all[i], all[j])
  claim sent.is_true_of(pool, products, all)
}

proof fn is_explained_by(
  sent: Reversal,
  culprit: Work,
  pool: Pool,
  products: [Text],
  better: Standing,
  worse: Standing,
) {
  spec all = blame_rules.all_work(pool, products, better, worse)

  require all.has(culprit),
    sent.blames(culprit, all, better, worse),
    sent.shows(culprit, pool, better, worse)

  claim sent.explains(pool, products, better, worse)

  at = all.find(culprit) else never
  prove identical(all[at], culprit)
  prove sent.blames(all[at], all, better, worse) and sent.shows(all[at], pool, better, worse)
}
