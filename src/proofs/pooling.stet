// The proof of `pool_of_weeks` crosses off each tally as it's added to the pool.
part of pooling

// Says that the pool would be right once the unread tallies were added to it.
spec fn lacks_only(pool: Pool, unread: Tallies, db: State, covered: [Week]) -> Bool {
  every cell: Cell, measure: Measure {
    measure.of(pool.cells.get(cell)) + tallied(db, unread, covered, cell, measure)
      == tallied(db, db.tallies.contents(), covered, cell, measure)
  }
}

// The tally that has this key, unless it's in one of these weeks.
spec fn outside(db: State, weeks: [Week], key: TallyKey) -> Private<Tally>? {
  if weeks.has(key.0) { none } else { db.tallies.contents().get(key) }
}

proof fn reads_one(
  before: Pool,
  after: Pool,
  unread: Tallies,
  key: TallyKey,
  db: State,
  covered: [Week],
) {
  require lacks_only(before, unread, db, covered), unread.has(key), covered.has(key.0)
  require every cell: Cell, measure: Measure {
    added = measure.of(count_for(db, unread[key], cell))
    measure.of(after.cells.get(cell)) == measure.of(before.cells.get(cell)) + added
  }

  claim lacks_only(after, unread.without(key), db, covered)
}

proof fn has_read_all(pool: Pool, unread: Tallies, db: State, covered: [Week]) {
  require lacks_only(pool, unread, db, covered), every key, _ in unread { not covered.has(key.0) }
  claim is_pool_of(pool, db, covered)
}

// ## The same, for `add_figures`

spec fn lacks_only_figures(pool: Pool, unread: Figures, db: State, covered: [Week]) -> Bool {
  every cell: Cell {
    pool.made_of(cell) + recorded(db, unread, covered, cell)
      == recorded(db, db.figures.contents(), covered, cell)
  }
}

spec fn figure_outside(db: State, weeks: [Week], key: FigureKey) -> Figure? {
  if weeks.has(key.0) { none } else { db.figures.contents().get(key) }
}

proof fn reads_one_figure(
  before: Pool,
  after: Pool,
  unread: Figures,
  key: FigureKey,
  db: State,
  covered: [Week],
) {
  require lacks_only_figures(before, unread, db, covered), unread.has(key), covered.has(key.0)
  require every cell: Cell {
    added = if is_for(db, key, cell) { Int(unread[key]) } else { 0 }
    after.made_of(cell) == before.made_of(cell) + added
  }

  claim lacks_only_figures(after, unread.without(key), db, covered)
}

proof fn has_read_all_figures(pool: Pool, unread: Figures, db: State, covered: [Week]) {
  require lacks_only_figures(pool, unread, db, covered)
  require every key, _ in unread { not covered.has(key.0) }
  claim has_figures_of(pool, db, covered)
}
