// These tests break each rule on purpose. The mutations never do, so nothing else would notice if a
// rule were weakened or removed.
import ../share/calendar { last_week, this_week }

// Ann has a tally in this week, and one in last week, which is closed. Each has a figure.
fn sample_state() -> State {
  var sample = State {}
  sample.catalog.insert("north", Entry { kind: :line, name: "North" })
  sample.catalog.insert("mugs", Entry { kind: :product, name: "Mugs" })
  sample.catalog.insert("vases", Entry { kind: :product, name: "Vases" })
  sample.tallies.insert((this_week, "1"), tally_by("ann", faulty: 1))
  sample.tallies.insert((last_week, "1"), tally_by("ann", faulty: 1))
  for week in [this_week, last_week] { sample.figures.insert((week, "north", "mugs"), 500) }
  sample.closings.insert(last_week, closed_by("lea"))
  sample
}

fn closed_by(lead_id: Str) -> Closing { Closing { lead_id, at: Moment.epoch() } }

fn tally_by(
  checker_id: Str,
  faulty: Int = 2,
  line_id: Str = "north",
  product_id: Str = "mugs",
) -> Private<Tally> {
  report = Report { line_id, product_id, examined: 10, faulty }
  Private(checker_id, Tally { report, reported_at: Moment.epoch() })
}

fn is_allowed(user_id: Str, role: Role, make_edit: fn(edit State)) -> Bool {
  before = sample_state()
  var after = copy before, tx = saved_state.fake_tx(user_id, Moment.epoch(), role.rank())
  make_edit(edit after)
  saved_state.run_rules(before, after, edit tx)
  tx.broken_rule is none
}

test "only a lead can set someone else's name" {
  expect is_allowed("ann", :checker, db => db.names.put("ann", "Ann"))
  expect not is_allowed("bo", :checker, db => db.names.put("ann", "Ann"))
  expect is_allowed("lea", :lead, db => db.names.put("ann", "Ann"))
}

test "only a lead changes the products and lines" {
  (id, south) = (each("north", "south"), Entry { kind: :line, name: "South" })
  expect is_allowed("lea", :lead, db => db.catalog.put(id, south))
  expect not is_allowed("ann", :checker, db => db.catalog.put(id, south))
}

test "a product or a line never leaves the list" {
  expect not is_allowed("lea", :admin, db => db.catalog.remove("north"))
  expect not is_allowed("lea", :admin, db => db.catalog.put("north", Entry {
    kind: :product,
    name: "North",
  }))
}

test "a checker adds, amends and withdraws only their own tallies" {
  anns = (this_week, "1")
  new = (this_week, "2")
  expect is_allowed("ann", :checker, db => db.tallies.put(each(anns, new), tally_by("ann")))
  expect is_allowed("ann", :checker, db => db.tallies.remove(anns))

  for role in Role.all {
    expect not is_allowed("bo", role, db => db.tallies.put(new, tally_by("ann")))
    expect not is_allowed("bo", role, db => db.tallies.put(anns, tally_by("ann")))
    expect not is_allowed("bo", role, db => db.tallies.put(anns, tally_by("bo")))
    expect not is_allowed("bo", role, db => db.tallies.remove(anns))
  }
}

test "a tally is for a listed product on a listed line" {
  (line_id, product_id) =
    each(("west", "mugs"), ("north", "jugs"), ("mugs", "mugs"), ("north", "north"))
  tally = tally_by("ann", line_id: line_id, product_id: product_id)
  expect not is_allowed("ann", :checker, db => db.tallies.put((this_week, "2"), tally))
}

test "a closed week's tallies never change" {
  for role in Role.all {
    expect not is_allowed("ann", role, db => db.tallies.put((last_week, "1"), tally_by("ann")))
    expect not is_allowed("ann", role, db => db.tallies.put((last_week, "2"), tally_by("ann")))
    expect not is_allowed("ann", role, db => db.tallies.remove((last_week, "1")))
  }
}

test "only a lead closes a week, and it stays closed" {
  expect is_allowed("lea", :lead, db => db.closings.put(this_week, closed_by("lea")))
  expect not is_allowed("ann", :checker, db => db.closings.put(this_week, closed_by("ann")))
  expect not is_allowed("max", :admin, db => db.closings.put(last_week, closed_by("max")))
  expect not is_allowed("lea", :admin, db => db.closings.remove(last_week))
}

test "only a lead changes a figure" {
  mugs: FigureKey = (this_week, "north", "mugs")
  vases: FigureKey = (this_week, "north", "vases")
  for role in Role.all {
    expect is_allowed("ann", role, db => db.figures.put(vases, 0)) == (role != :checker)
    expect is_allowed("ann", role, db => db.figures.put(mugs, 501)) == (role != :checker)
    expect is_allowed("ann", role, db => db.figures.remove(mugs)) == (role != :checker)
  }
}

test "a closed week's figures never change" {
  for role in Role.all {
    expect not is_allowed("lea", role, db => db.figures.put((last_week, "north", "vases"), 0))
    expect not is_allowed("lea", role, db => db.figures.put((last_week, "north", "mugs"), 501))
    expect not is_allowed("lea", role, db => db.figures.remove((last_week, "north", "mugs")))
  }
}

test "a figure is for a listed product on a listed line" {
  (line_id, product_id) =
    each(("west", "mugs"), ("north", "jugs"), ("mugs", "mugs"), ("north", "north"))
  expect not is_allowed("lea", :lead, db => db.figures.put((this_week, line_id, product_id), 1))
}
