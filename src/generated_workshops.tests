// A proof says nothing of a call that panics, so this asks for the figures of generated workshops.
// It also checks those that no claim covers against a plain list of tallies.
import zone
import server/backend
import server/private_rows { Private }
import ../share/calendar { last_week, this_week, week_before }
import ./breakdown { Breakdown }
import ./comparison { Overview }
import ./counts { Count }
import ./figures
import ./periods { Basis }
import ./state { Amendment, Closing, Entry, Kind, Report, State, Tally }
import ./still_to_check
import ./tallies
import ./weeks

// A line and a product have each of these names.
type Name = a | b | c

type Few = Int where 0 <= it <= 6
type Age = Int where 0 <= it <= 2

const recent_weeks = [this_week, last_week, week_before]

// All that's saved of a tally besides what's pooled.
data Secrets { checker: Name = :a, note: Name = :a, hour: Few = 0, amended_at_hour: Few? = none }

data Batch { age: Age, line: Name, product: Name, good: Few, bad: Few, secrets: Secrets }
  where good + bad > 0

// A later one takes the place of an earlier one for the same week, line and product.
data Made { age: Age, line: Name, product: Name, dozens: Few }

data Workshop {
  batches: List<Batch>,
  made: List<Made>,
  retired: List<(Kind, Name)>,
  closed: List<Age>,
}

fn Workshop.figure(self, age: Int, line: Name, product: Name) -> Int? {
  @made
    .last_where(it => (it.age, it.line, it.product) == (age, line, product))
    .map(it => 12 * it.dozens)
}

// Each line and product that has a tally in that week, and no figure.
fn Workshop.missing(self, age: Int) -> List<(Name, Name)> {
  tallied = @batches.filter(it => it.age == age).map(it => (it.line, it.product))
  Set.of(tallied).into_list().filter(((line, product)) => @figure(age, line, product) is none)
}

fn id_of(kind: Kind, name: Name) -> Text { "{kind.name} {name.name}" }

fn Workshop.saved(self) -> State {
  var db = State {}
  for kind in Kind.all {
    for name in Name.all {
      is_retired = @retired.has((kind, name))
      db.catalog.insert(id_of(kind, name), Entry { kind, name: name.name, is_retired })
    }
  }

  for id, batch in @batches {
    Secrets { checker, note, hour, amended_at_hour } = batch.secrets
    report = Report {
      line_id: id_of(:line, batch.line),
      product_id: id_of(:product, batch.product),
      examined: batch.good + batch.bad,
      faulty: batch.bad,
      note: note.name,
    }

    amendment = amended_at_hour.map(it => Amendment {
      original: Report { ..report, faulty: 0 },
      at: Moment.epoch() + 1h * it,
    })

    tally =
      Private(checker.name, Tally { report, reported_at: Moment.epoch() + 1h * hour, amendment })
    db.tallies.insert((recent_weeks[batch.age], id.zero_pad(6)), tally)
  }

  for it in @made {
    key = (recent_weeks[it.age], id_of(:line, it.line), id_of(:product, it.product))
    db.figures.put(key, 12 * it.dozens)
  }

  for age in @closed {
    db.closings.put(recent_weeks[age], Closing { lead_id: "lea", at: Moment.epoch() })
  }

  db
}

fn total_of(batches: [Batch]) -> Count? {
  if batches.is_empty() { return none }
  Count { examined: batches.sum(it => it.good + it.bad), faulty: batches.sum(it => it.bad) }
}

fn utc() -> zone.Zone { zone.parse_posix("UTC0") else never }

test "any workshop has an overview, which agrees with its tallies" (
  workshop: Workshop,
  set_aside: Name?,
) {
  (bo, now) = (backend.fake_user("bo"), this_week.start_of_day())
  ids = Name.all.filter(name => name == set_aside).map(name => id_of(:line, name))
  found = comparison.overview(bo, workshop.saved(), now, utc(), none, 2, ids)
  batches = workshop.batches.filter(it => it.age < 2)
  for choice in found.choices {
    total = total_of(batches.filter(it => it.line.name == choice.name))
    expect (choice.status is :unchecked) == (total is none)
    expect found.lines.first_where(it => it.name == choice.name)?.count
      == if ids.has(choice.id) { none } else { total }
  }

  for row in found.products {
    total = total_of(batches.filter(it => it.product.name == row.product))
    expect row.rate == total.map(it => F64(it.faulty) / F64(it.examined))
  }
}

// Unless `today` is 0, the clock has been set back, and a later week may have tallies or be closed.
test "Compare counts each week whose tallies can change, and Weeks skips none" (
  workshop: Workshop,
  today: Age,
) {
  (bo, db, now) = (backend.fake_user("bo"), workshop.saved(), recent_weeks[today].start_of_day())
  tallied = workshop.batches.map(it => it.age)
  expect comparison.overview(bo, db, now, utc(), this_week, 3, []).period.open_weeks
    == [0, 1, 2].count(age => (age >= today or tallied.has(age)) and not workshop.closed.has(age))

  used = tallied + workshop.made.map(it => it.age) + workshop.closed + [today]
  listed = [0, 1, 2].filter(age => used.has(age) or used.any(older => today < age < older))
  expect weeks.list(bo, db, now, utc()).map(it => it.totals.week)
    == listed.map(age => recent_weeks[age])
}

test "any week's totals, and what's still to check in it, agree with its tallies" (
  workshop: Workshop,
  age: Age,
) {
  (bo, db, week) = (backend.fake_user("bo"), workshop.saved(), recent_weeks[age])
  batches = workshop.batches.filter(it => it.age == age)
  totals = weeks.summary(bo, db, this_week.start_of_day(), utc(), week).totals
  expect totals.tallies == batches.size and totals.count == total_of(batches)
  expect totals.figures.missing == workshop.missing(age).size

  gaps = still_to_check.gaps(bo, db, week)
  for line in Name.all {
    for product in Name.all {
      is_retired = workshop.retired.has((:line, line)) or workshop.retired.has((:product, product))
      is_checked = batches.any(it => it.line == line and it.product == product)
      figure = workshop.figure(age, line, product)
      listed = gaps
        .filter(gap => gap.line.name == line.name)
        .flat_map(gap => gap.products.filter(it => it.product.name == product.name))
      expect listed.size == Int(not (is_retired or is_checked or figure == 0))
      expect listed.all(it => it.figure == figure)
    }
  }
}

test "what a checker is sent depends on nothing about others' tallies but what's pooled" (
  workshop: Workshop,
) {
  blanked = Workshop {
    ..workshop,
    batches: workshop.batches.map(it => Batch { ..it, secrets: Secrets {} }),
  }

  (bo, now) = (backend.fake_user("bo"), this_week.start_of_day())
  replies = [workshop.saved(), blanked.saved()].map(
    db => (
      weeks.list(bo, db, now, utc()),
      weeks.summary(bo, db, now, utc(), none),
      tallies.sheet(bo, db, now, utc(), none),
      still_to_check.gaps(bo, db, this_week),
      figures.sheet(bo, db, now, utc(), none),
      Basis.all.map(basis => comparison.overview(bo, db, now, utc(), none, 3, [], basis: basis)),
    )
  )
  expect replies[0] == replies[1]
}

// ## By pieces made

fn Workshop.overview(self, basis: Basis, set_aside: Name? = none) -> Overview {
  (bo, now) = (backend.fake_user("bo"), this_week.start_of_day())
  ids = Name.all.filter(name => name == set_aside).map(name => id_of(:line, name))
  comparison.overview(bo, @saved(), now, utc(), none, 2, ids, basis: basis)
}

// Few weeks would be complete by chance.
fn Workshop.completed(self, ages: [Age]) -> Workshop {
  fillers = @batches
    .filter(it => ages.has(it.age))
    .map(it => Made { age: it.age, line: it.line, product: it.product, dozens: it.good })
  Workshop { ..self, made: fillers + @made }
}

fn name_of(text: Str) -> Name { Name.from_name(text) else panic("not a name") }

test "by pieces made, any workshop's complete weeks are counted, and the others are listed" (
  generated: Workshop,
  filled: List<Age>,
  set_aside: Name?,
) {
  workshop = generated.completed(filled)
  found = workshop.overview(:made, set_aside: set_aside)
  complete = [0, 1].filter(age => workshop.missing(age).is_empty())
  expect found.incomplete.map(it => (it.week, it.missing))
    == [0, 1].filter(age => not complete.has(age)).map(age => {
      cells = workshop.missing(age).map(it => (Text(it.0.name), Text(it.1.name)))
      (recent_weeks[age], cells.sorted())
    })

  for product in Name.all {
    batches = workshop.batches.filter(it => complete.has(it.age) and it.product == product)
    counts = Name.all.map(line => total_of(batches.filter(it => it.line == line)))
    made = Name.all.map(line => complete.sum(age => workshop.figure(age, line, product) else 0))
    outputs = [0, 1, 2].map(line => max(made[line], counts[line]?.examined else 0))
    listed = found.products.first_where(it => it.product == product.name)
    expect (listed is none) == (workshop.retired.has((:product, product)) and outputs.sum() == 0)

    row = listed else continue
    expect row.output == outputs.sum()
    for at, rates in found.lines {
      line = Int(name_of(rates.name))
      expect row.by_line[at] == counts[line]
      expect (row.outputs[at]?.pieces else 0) == outputs[line]
      expect (row.outputs[at]?.is_more_examined_than_made else false)
        == (outputs[line] > made[line])
    }

    if found.left_out.first_where(it => it.product == product.name) is some(left) {
      expect left.made_unchecked_on.map(it => name_of(it))
        == Name.all.filter(line => made[Int(line)] > 0 and counts[Int(line)] is none)
    }
  }
}

test "by pieces examined, no figure changes anything" (workshop: Workshop, set_aside: Name?) {
  expect workshop.overview(:examined, set_aside: set_aside)
    == Workshop { ..workshop, made: [] }.overview(:examined, set_aside: set_aside)
}

test "if the figures are just the pieces examined, both ways agree" (workshop: Workshop) {
  var db = Workshop { ..workshop, made: [] }.saved()
  for it in workshop.batches {
    key = (recent_weeks[it.age], id_of(:line, it.line), id_of(:product, it.product))
    db.figures.put(key, (db.figures.get(key) else 0) + it.good + it.bad)
  }

  (bo, now) = (backend.fake_user("bo"), this_week.start_of_day())
  made = comparison.overview(bo, db, now, utc(), none, 3, [], basis: :made)
  examined = comparison.overview(bo, db, now, utc(), none, 3, [])
  expect (made.lines, made.mix, made.left_out, made.reversals)
    == (examined.lines, examined.mix, examined.left_out, examined.reversals)
}

// ## The tallies behind a count

// As the checker `a` gets it.
fn Workshop.breakdown(self, basis: Basis, product: Name, line: Name?) -> Breakdown {
  (user, now) = (backend.fake_user("a"), this_week.start_of_day())
  (product_id, line_id) = (id_of(:product, product), line.map(it => id_of(:line, it)))
  breakdown.list(user, @saved(), now, utc(), none, 2, basis, product_id, line_id)
}

test "any count's list has just its tallies, the latest first, and adds up to that count" (
  generated: Workshop,
  filled: List<Age>,
  basis: Basis,
  product: Name,
  line: Name?,
  set_aside: Name?,
) {
  workshop = generated.completed(filled)
  behind = [0, 1]
    .filter(age => basis is :examined or workshop.missing(age).is_empty())
    .flat_map(age => workshop.batches.reversed().filter(it => it.age == age))
    .filter(it => it.product == product and (line is none or it.line == line))

  found = workshop.breakdown(basis, product, line)
  expect found.total == total_of(behind)
  shown = found.rows.filter_map(row => {
    it = try row.details
    (row.week, name_of(row.line), some(row.count), name_of(it.note), it.reported_at)
  })

  expect shown == behind.filter(it => it.secrets.checker is :a).map(it => {
    reported_at = Moment.epoch() + 1h * it.secrets.hour
    (recent_weeks[it.age], it.line, total_of([it]), it.secrets.note, reported_at)
  })

  others = behind.filter(it => it.secrets.checker is not :a)
  expect found.rows
      .filter(it => it.details is none)
      .map(it => (it.week, name_of(it.line), it.count))
    == [0, 1].flat_map(age => Name.all.filter_map(name => {
      count = try total_of(others.filter(it => it.age == age and it.line == name))
      (recent_weeks[age], name, count)
    }))

  table = workshop.overview(basis, set_aside: set_aside)
  row = table.products.first_where(it => it.product_id == id_of(:product, product)) else return
  if line is none { expect row.total == total_of(behind) }
  for at, rates in table.lines {
    if name_of(rates.name) == line { expect row.by_line[at] == total_of(behind) }
  }
}

test "a checker's list is the same however the others' counts were split up, ordered and signed" (
  workshop: Workshop,
  basis: Basis,
  product: Name,
  line: Name?,
) {
  own = workshop.batches.filter(it => it.secrets.checker is :a)
  var pieces = List<Batch>()
  for it in reverse workshop.batches {
    if it.secrets.checker is :a { continue }
    piece = Batch { ..it, secrets: Secrets { checker: :b } }
    pieces += List.filled(it.good, Batch { ..piece, good: 1, bad: 0 })
    pieces += List.filled(it.bad, Batch { ..piece, good: 0, bad: 1 })
  }

  // Their own come first in both, so that they keep their ids.
  others = workshop.batches.filter(it => it.secrets.checker is not :a)
  lists = [others, pieces].map(rest => {
    Workshop { ..workshop, batches: own + rest }.breakdown(basis, product, line)
  })

  expect lists[0] == lists[1]
}
