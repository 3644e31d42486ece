// The proof of `pool_of_weeks` crosses off each tally as it's added to the pool.
part of pooling

// Says that the pool would be right once the unread tallies were added to it.
spec fn lacks_only(pool: Pool, unread: Tallies, db: State, covered: [Week]) -> Bool {
  every cell: Cell, measure: Measure {
    measure.of(pool.cells.get(cell)) + tallied(db, unread, covered, cell, measure)
      == tallied(db, db.tallies.contents(), covered, cell, measure)
  }
}

// The tally that has this key, unless it's in one of these weeks.
spec fn outside(db: State, weeks: [Week], key: TallyKey) -> Private<Tally>? {
  if weeks.has(key.0) { none } else { db.tallies.contents().get(key) }
}

proof fn reads_one(
  before: Pool,
  after: Pool,
  unread: Tallies,
  key: TallyKey,
  db: State,
  covered: [Week],
) {
  require lacks_only(before, unread, db, covered), unread.has(key), covered.has(key.0)
  require every cell: Cell, measure: Measure {
    added = measure.of(count_for(db, unread[key], cell))
    measure.of(after.cells.get(cell)) == measure.of(before.cells.get(cell)) + added
  }

  claim lacks_only(after, unread.without(key), db, covered)
}

proof fn has_read_all(pool: Pool, unread: Tallies, db: State, covered: [Week]) {
  require lacks_only(pool, unread, db, covered), every key, _ in unread { not covered.has(key.0) }
  claim is_pool_of(pool, db, covered)
}
