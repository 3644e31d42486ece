import server/scenarios { anonymous, kill, start }
import ../share/calendar { last_week, next_week, this_week }
import ./helpers/accounts { joined, signed_in }
import ./helpers/workshop {
  add_tally, amend_faulty, open_workshop, report_of, retire, tallies_seen_by,
}
import ./main { play }

with scenarios

test "a checker sees their own tallies, a lead sees everyone's, and a visitor sees none" {
  play(() => {
    (lea, ann, bo) = (open_workshop(), joined("ann"), joined("bo"))
    add_tally(ann, "North", "Mugs", 100, 1)
    add_tally(bo, "South", "Mugs", 200, 2)
    add_tally(ann, "North", "Mugs", 300, 3, week: last_week)
    expect tallies_seen_by(ann).map(tally => tally.report.examined) == [100]
    expect lea.send(Server.tallies.sheet(none)).tallies.map(listed => listed.checker)
      == ["bo", "ann"]
    expect tallies_seen_by(anonymous()) fails e and e.kind is :signed_out
  })
}

test "a tally needs a line and a product that are in use, and a week that has begun" {
  play(() => {
    (lea, ann) = (open_workshop(), joined("ann"))
    retire(lea, "Vases")
    expect add_tally(ann, "North", "Vases", 10, 1) fails e
      and e.message == "Vases has been retired."
    expect add_tally(ann, "Mugs", "Mugs", 10, 1) fails e and e.message == "Choose a line."
    expect add_tally(ann, "North", "North", 10, 1) fails e and e.message == "Choose a product."
    expect add_tally(ann, "North", "Mugs", 10, 1, week: next_week) fails e
      and e.message == "Week 10 hasn't begun yet."
  })
}

test "impossible counts, or a week that isn't one, are refused from a caller without the page" {
  play(() => {
    lea = open_workshop()
    honest = lea.new_call(Server.tallies.add(this_week, report_of(lea, "North", "Mugs", 7, 0)))
    for (truth, lie) in [
      (`"faulty":0`, `"faulty":8`),
      (`"faulty":0`, `"faulty":-1`),
      (`"examined":7`, `"examined":0`),
      ("2027-03-01", "2027-02-28"),
    ] {
      expect lea.post(honest.path, honest.body.replace(truth, lie)).status() == 400
    }

    expect tallies_seen_by(lea).is_empty()
    expect lea.post(honest.path, honest.body).status() == 200
  })
}

test "a tally counts once, even if the server crashes or its disk fails while it's saved" {
  play(() => {
    lea = open_workshop()
    adding = Server.tallies.add(this_week, report_of(lea, "North", "Mugs", 10, 1))
    same_call = lea.with_header("idempotency-key", "first-tally")
    _ = simulate(() => same_call.post_call(adding))
    kill()
    start([])
    same_call.send(adding)
    expect tallies_seen_by(lea).size == 1
  })
}

test "nobody else can amend or withdraw a tally, not even a lead or an admin" {
  play(() => {
    (lea, ann) = (open_workshop(), joined("ann"))
    add_tally(ann, "North", "Mugs", 100, 5)
    tally = copy tallies_seen_by(ann)[0]
    refusal = "Only the checker who reported a tally can change it."
    for other in [joined("bo"), lea, signed_in("admin")] {
      expect amend_faulty(other, tally, 0) fails e and e.message == refusal
      expect other.send(Server.tallies.withdraw(Seen.of(tally))) fails e and e.message == refusal
    }

    expect tallies_seen_by(ann) == [tally]
  })
}

test "a screen that's out of date can't amend or withdraw a tally" {
  play(() => {
    lea = open_workshop()
    add_tally(lea, "North", "Mugs", 100, 5)
    stale = copy tallies_seen_by(lea)[0]
    amend_faulty(lea, stale, 6)
    expect amend_faulty(lea, stale, 7) fails e and e.code == "changed_elsewhere"
    expect lea.send(Server.tallies.withdraw(Seen.of(stale))) fails e
      and e.code == "changed_elsewhere"

    lea.send(Server.tallies.withdraw(Seen.of(tallies_seen_by(lea)[0])))
    expect amend_faulty(lea, stale, 7) fails e and e.message == "That tally has been withdrawn."
  })
}

test "a tally of a retired product can be corrected, but not moved to another that's retired" {
  play(() => {
    lea = open_workshop()
    add_tally(lea, "North", "Mugs", 100, 5)
    for name in ["North", "East", "Mugs", "Vases"] { retire(lea, name) }

    amend_faulty(lea, tallies_seen_by(lea)[0], 6)

    tally = copy tallies_seen_by(lea)[0]
    for (line, product) in [("North", "Vases"), ("East", "Mugs")] {
      moved = Edit.of(tally.report, report_of(lea, line, product, 100, 6))
      expect lea.send(Server.tallies.amend(this_week, tally.id, moved)) fails e
        and e.message.ends_with("has been retired.")
    }
  })
}

test "whichever parts of a tally are amended, a lead can read what each first said" {
  (line, product) = (each("North", "South"), each("Mugs", "Vases"))
  (examined, faulty) = (each(123, 678), each(45, 9))
  (first_note, note) = (each("", "Too hot"), each("", "Too hot"))
  play(() => {
    lea = open_workshop()
    first = Report { ..report_of(lea, "North", "Mugs", 123, 45), note: first_note }
    amended = Report { ..report_of(lea, line, product, examined, faulty), note }
    lea.send(Server.tallies.add(this_week, first))
    id = copy tallies_seen_by(lea)[0].id
    _ = lea.send(Server.tallies.amend(this_week, id, Edit.of(first, amended)))

    shown = lea.send(Server.tallies.sheet(none)).tallies[0].first_reported_as else ""
    expect shown.starts_with("45 faulty of 123 Mugs on North") == (amended != first)
    expect shown.contains(if first_note == "" { "no note" } else { first_note })
      == (note != first_note)
  })
}
