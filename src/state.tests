// These tests break each rule on purpose. The mutations never do, so nothing else would notice if a
// rule were weakened or removed.

fn sample_state() -> State {
  var sample = State {}
  sample.catalog.insert("north", Entry { kind: :line, name: "North" })
  sample.catalog.insert("mugs", Entry { kind: :product, name: "Mugs" })
  sample
}

fn is_allowed(user_id: Str, role: Role, make_edit: fn(edit State)) -> Bool {
  before = sample_state()
  var after = copy before, tx = saved_state.fake_tx(user_id, Moment.epoch(), role.rank())
  make_edit(edit after)
  saved_state.run_rules(before, after, edit tx)
  tx.broken_rule is none
}

test "only a lead can set someone else's name" {
  expect is_allowed("ann", :checker, db => db.names.put("ann", "Ann"))
  expect not is_allowed("bo", :checker, db => db.names.put("ann", "Ann"))
  expect is_allowed("lea", :lead, db => db.names.put("ann", "Ann"))
}

test "only a lead changes the products and lines" {
  (id, south) = (each("north", "south"), Entry { kind: :line, name: "South" })
  expect is_allowed("lea", :lead, db => db.catalog.put(id, south))
  expect not is_allowed("ann", :checker, db => db.catalog.put(id, south))
}

test "a product or a line never leaves the list" {
  expect not is_allowed("lea", :admin, db => db.catalog.remove("north"))
  expect not is_allowed("lea", :admin, db => db.catalog.put("north", Entry {
    kind: :product,
    name: "North",
  }))
}
