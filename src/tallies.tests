import calls { CallError }
import server/scenarios { TestClient, anonymous, kill, start }
import ../share/calendar { last_week, next_week, this_week }
import ./account { joined, signed_in }
import ./catalog { entry_id }
import ./main { play }
import ./people { invited }

with scenarios

// Lists three lines and three products, and returns the lead who did.
pub fn open_workshop() -> TestClient {
  (lea, _) = invited("lea", :lead)
  for name in ["East", "North", "South"] { lea.send(Server.catalog.add(:line, name)) }
  for name in ["Mugs", "Teapots", "Vases"] { lea.send(Server.catalog.add(:product, name)) }
  lea
}

pub fn report_of(
  client: TestClient,
  line: Str,
  product: Str,
  examined: Int,
  faulty: Int,
) -> Report {
  Report {
    line_id: entry_id(client, line),
    product_id: entry_id(client, product),
    examined,
    faulty,
  }
}

pub fn add_tally(
  checker: TestClient,
  line: Str,
  product: Str,
  examined: Int,
  faulty: Int,
  week: Week = this_week,
) {
  checker.send(Server.tallies.add(week, report_of(checker, line, product, examined, faulty)))
}

pub fn tallies_seen_by(client: TestClient, week: Week = this_week) -> List<Tally> {
  client.send(Server.tallies.sheet(week)).tallies.map(listed => listed.tally)
}

test "a checker sees their own tallies, a lead sees everyone's, and a visitor sees none" {
  play(() => {
    (lea, ann, bo) = (open_workshop(), joined("ann"), joined("bo"))
    add_tally(ann, "North", "Mugs", 100, 1)
    add_tally(bo, "South", "Mugs", 200, 2)
    add_tally(ann, "North", "Mugs", 300, 3, week: last_week)
    expect tallies_seen_by(ann).map(tally => tally.report.examined) == [100]
    expect lea.send(Server.tallies.sheet(none)).tallies.map(listed => listed.checker)
      == ["bo", "ann"]
    expect tallies_seen_by(anonymous()) fails e and e.kind is :signed_out
  })
}

test "a tally needs a line and a product that are in use, and a week that has begun" {
  play(() => {
    (lea, ann) = (open_workshop(), joined("ann"))
    lea.send(Server.catalog.set_retired(entry_id(lea, "Vases"), true))
    expect add_tally(ann, "North", "Vases", 10, 1) fails e
      and e.message == "Vases has been retired."
    expect add_tally(ann, "Mugs", "Mugs", 10, 1) fails e and e.message == "Choose a line."
    expect add_tally(ann, "North", "North", 10, 1) fails e and e.message == "Choose a product."
    expect add_tally(ann, "North", "Mugs", 10, 1, week: next_week) fails e
      and e.message == "Week 10 hasn't begun yet."
  })
}

test "impossible counts, or a week that isn't one, are refused from a caller without the page" {
  play(() => {
    lea = open_workshop()
    honest = lea.new_call(Server.tallies.add(this_week, report_of(lea, "North", "Mugs", 7, 0)))
    for (truth, lie) in [
      (`"faulty":0`, `"faulty":8`),
      (`"faulty":0`, `"faulty":-1`),
      (`"examined":7`, `"examined":0`),
      ("2027-03-01", "2027-02-28"),
    ] {
      expect lea.post(honest.path, honest.body.replace(truth, lie)).status() == 400
    }

    expect tallies_seen_by(lea).is_empty()
    expect lea.post(honest.path, honest.body).status() == 200
  })
}

test "a tally counts once, even if the server crashes or its disk fails while it's saved" {
  play(() => {
    lea = open_workshop()
    adding = Server.tallies.add(this_week, report_of(lea, "North", "Mugs", 10, 1))
    same_call = lea.with_header("idempotency-key", "first-tally")
    _ = simulate(() => same_call.post_call(adding))
    kill()
    start([])
    same_call.send(adding)
    expect tallies_seen_by(lea).size == 1
  })
}
