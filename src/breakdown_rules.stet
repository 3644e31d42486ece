// What has to be true of the list that the server sends. Only claims use this file.
part of breakdown

type Tallies = SpecMap<TallyKey, Private<Tally>>

// Says that this is what Compare's table has for that line, or for the whole workshop.
spec fn Subject.has_count(self, pool: Pool, count: Count?) -> Bool {
  line = @line else return pool.is_product_total(@product, count)
  count == pool.cells.get((line, @product))
}

spec fn pieces_in(rows: [Row], measure: Measure) -> Int { rows.sum(it => measure.of(it.count)) }

spec fn Subject.covers(self, db: State, stored: Private<Tally>) -> Bool {
  report = state.tally_inside(stored).report
  line = db.catalog.row(report.line_id) else return false
  db.catalog.row(report.product_id)?.name == @product and (@line is none or @line == line.name)
}

spec fn may_see(user: User, stored: Private<Tally>) -> Bool {
  stored.owner == user.id or user.role >= Role.lead.rank()
}

spec fn is_due(db: State, user: User, subject: Subject, key: TallyKey) -> Bool {
  db.tallies.row(key) is some(stored) and subject.covers(db, stored) and may_see(user, stored)
}

// Says that a row with details is a tally of this count as it's saved, and one that the user may
// see. Only a checker gets a row without them.
spec fn Row.is_true_of(self, db: State, user: User, subject: Subject) -> Bool {
  details = @details else return user.role < Role.lead.rank()
  stored = db.tallies.row((@week, details.id)) else return false
  Tally { report, reported_at, amendment } = state.tally_inside(stored)
  is_due(db, user, subject, (@week, details.id))
    and db.catalog.row(report.line_id)?.name == @line
    and (@count.examined == report.examined and @count.faulty == report.faulty)
    and (details.reported_at == reported_at and details.note == report.note)
    and (details.first_reported_as is none) == (amendment is none)
}

spec fn times_listed(rows: [Row], key: TallyKey) -> Int {
  rows.count(it => it.week == key.0 and it.details?.id == key.1)
}

// Says that each of the count's tallies that the user may see comes exactly once, and no other
// does.
spec fn are_rows_of(rows: [Row], db: State, user: User, counted: [Week], subject: Subject) -> Bool {
  (every row in rows { counted.has(row.week) and row.is_true_of(db, user, subject) })
    and every key: TallyKey {
      times_listed(rows, key) == Int(counted.has(key.0) and is_due(db, user, subject, key))
    }
}

// The pieces of those tallies that are behind the count, whoever reported them.
spec fn behind(
  db: State,
  all: Tallies,
  counted: [Week],
  subject: Subject,
  measure: Measure,
) -> Int {
  all.entry_list()
    .sum(it => if counted.has(it.key.0) { share_of(db, it.value, subject, measure) } else { 0 })
}

spec fn share_of(db: State, stored: Private<Tally>, subject: Subject, measure: Measure) -> Int {
  Report { examined, faulty, .. } = state.tally_inside(stored).report
  if subject.covers(db, stored) { measure.of(Count { examined, faulty }) } else { 0 }
}

spec fn adds_up(rows: [Row], db: State, counted: [Week], subject: Subject) -> Bool {
  every measure: Measure {
    pieces_in(rows, measure) == behind(db, db.tallies.contents(), counted, subject, measure)
  }
}
