// The list adds up tallies and the table adds up a pool, so these show that the two agree.
part of breakdown

import ../comparison

// Whichever count is pressed in the table, the list that it opens has that count as its total.
pub proof fn opens_to_its_count(
  user: User,
  db: State,
  now: Now,
  zone: ServerZone,
  through: Week?,
  week_count: WeekCount,
  set_aside: List<Text>,
  basis: Basis,
) {
  claim if comparison.overview(
    user,
    db,
    now,
    zone,
    through,
    week_count,
    set_aside,
    basis: basis,
  ) returns shown {
    every row in shown.products {
      if list(user, db, now, zone, through, week_count, basis, row.product_id, none) returns found {
        found.total == row.total
      }
    }
  }

  claim if comparison.overview(
    user,
    db,
    now,
    zone,
    through,
    week_count,
    set_aside,
    basis: basis,
  ) returns shown {
    every row in shown.products {
      every at, line in shown.lines {
        every choice in shown.choices {
          if choice.name == line.name
              and list(
                user, db, now, zone, through, week_count, basis, row.product_id, choice.id,
              ) returns found {
            found.total == row.by_line[at]
          }
        }
      }
    }
  }
}

// Says that the rows would be right once the unread tallies were added to them.
spec fn lacks_only(
  seen: [Row],
  unseen: Map<Text, Count>,
  unread: Tallies,
  db: State,
  week: Week,
  subject: Subject,
) -> Bool {
  every measure: Measure {
    pieces_in(seen, measure)
        + pooled_pieces(unseen, measure)
        + behind(db, unread, [week], subject, measure)
      == behind(db, db.tallies.contents(), [week], subject, measure)
  }
}

spec fn pooled_pieces(by_line: Map<Text, Count>, measure: Measure) -> Int {
  by_line.entry_list().sum(it => measure.of(it.value))
}

proof fn reads_one(db: State, unread: Tallies, key: TallyKey, subject: Subject) {
  require unread.has(key)
  claim every measure: Measure {
    behind(db, unread, [key.0], subject, measure)
      == behind(db, unread.without(key), [key.0], subject, measure)
        + share_of(db, unread[key], subject, measure)
  }
}

proof fn has_read_all(
  seen: [Row],
  unseen: Map<Text, Count>,
  pooled: [Row],
  unread: Tallies,
  db: State,
  week: Week,
  subject: Subject,
) {
  require lacks_only(seen, unseen, unread, db, week, subject),
    every key, _ in unread { key.0 != week }
  require every measure: Measure { pieces_in(pooled, measure) == pooled_pieces(unseen, measure) }
  claim adds_up(seen + pooled, db, [week], subject)

  prove every measure: Measure { behind(db, unread, [week], subject, measure) == 0 }
}

proof fn adds_a_week(db: State, counted: [Week], at: Int, subject: Subject) {
  require 0 <= at < counted.size, counted.all_distinct(week => week)

  spec all = db.tallies.contents()
  claim every measure: Measure {
    behind(db, all, counted[..at + 1], subject, measure)
      == behind(db, all, counted[..at], subject, measure)
        + behind(db, all, [counted[at]], subject, measure)
  }
}

proof fn is_the_tables_count(
  db: State,
  counted: [Week],
  subject: Subject,
  total: Count?,
  pool: Pool,
) {
  require pooling.is_pool_of(pool, db, counted)
  require every measure: Measure {
    measure.of(total) == behind(db, db.tallies.contents(), counted, subject, measure)
  }

  claim subject.has_count(pool, total)

  if subject.line is some(line) {
    sums_one_cell(db, counted, subject, line, pool, :examined)
    sums_one_cell(db, counted, subject, line, pool, :faulty)
  } else {
    sums_every_line(db, counted, subject, pool, :examined)
    sums_every_line(db, counted, subject, pool, :faulty)
  }
}

proof fn sums_one_cell(
  db: State,
  counted: [Week],
  subject: Subject,
  line: Text,
  pool: Pool,
  measure: Measure,
) {
  require pooling.is_pool_of(pool, db, counted), subject.line == line
  claim measure.of(pool.cells.get((line, subject.product)))
    == behind(db, db.tallies.contents(), counted, subject, measure)
}

// With a row for each of the pool's cells and a column for each tally, the table adds up the rows,
// and the list the columns.
proof fn sums_every_line(
  db: State,
  counted: [Week],
  subject: Subject,
  pool: Pool,
  measure: Measure,
) {
  require pooling.is_pool_of(pool, db, counted), subject.line is none
  claim pool.sum_where(measure, (_, it) => it == subject.product)
    == behind(db, db.tallies.contents(), counted, subject, measure)

  (cells, all) = (pool.cells.entry_list(), db.tallies.contents().entry_list())
  prove every it in all {
    (if counted.has(it.key.0) { share_of(db, it.value, subject, measure) } else { 0 })
      == cells.sum(cell => part_in(db, counted, subject, cell.key, it.key.0, it.value, measure))
  } by {
    is_in_one_cell(db, counted, subject, pool, it.key, it.value, measure)
  }

  sum_by_rows_or_columns(
    cells,
    all,
    (cell, it) => part_in(db, counted, subject, cell.key, it.key.0, it.value, measure),
    cell => if cell.key.1 == subject.product { measure.of(cell.value) } else { 0 },
    it => if counted.has(it.key.0) { share_of(db, it.value, subject, measure) } else { 0 },
  )
}

spec fn part_in(
  db: State,
  counted: [Week],
  subject: Subject,
  cell: Cell,
  week: Week,
  stored: Private<Tally>,
  measure: Measure,
) -> Int {
  if cell.1 == subject.product and counted.has(week) {
    measure.of(pooling.count_for(db, stored, cell))
  } else {
    0
  }
}

proof fn is_in_one_cell(
  db: State,
  counted: [Week],
  subject: Subject,
  pool: Pool,
  key: TallyKey,
  stored: Private<Tally>,
  measure: Measure,
) {
  require pooling.is_pool_of(pool, db, counted), subject.line is none
  require identical(db.tallies.contents().get(key), some(stored))
  claim pool.cells.entry_list()
      .sum(cell => part_in(db, counted, subject, cell.key, key.0, stored, measure))
    == if counted.has(key.0) { share_of(db, stored, subject, measure) } else { 0 }

  if counted.has(key.0) and subject.covers(db, stored) {
    line = db.catalog.row(state.tally_inside(stored).report.line_id) else never
    own: Cell = (line.name, subject.product)
    prove Measure.examined.of(pool.cells.get(own)) >= 1
    prove pool.cells.has(own)
  }
}
