import server/scenarios { TestClient, anonymous }
import ../share/calendar { last_week, week_name, week_of }
import ./account { joined }
import ./catalog { entry_id }
import ./main { play }
import ./tallies { Report, add_tally, open_workshop, report_of }

with scenarios

pub const week_before = week_of("2027-02-15")

// Reports these in this order, and returns the lead, Ann and Bo. Each count is faulty / examined.
//
//   Week 8   Ann   North's Teapots 6/50, and its Mugs 2/200
//            Bo    North's Teapots 30/50, with a note, South's Teapots 28/200, and its Mugs 4/200
//   Week 7   Ann   North's Teapots 4/100
pub fn hot_kiln() -> (TestClient, TestClient, TestClient) {
  (lea, ann, bo) = (open_workshop(), joined("ann"), joined("bo"))
  add_tally(ann, "North", "Teapots", 50, 6, week: last_week)
  add_tally(ann, "North", "Mugs", 200, 2, week: last_week)
  bad_batch = Report { ..report_of(bo, "North", "Teapots", 50, 30), note: "kiln ran hot" }
  bo.send(Server.tallies.add(last_week, bad_batch))
  add_tally(bo, "South", "Teapots", 200, 28, week: last_week)
  add_tally(bo, "South", "Mugs", 200, 4, week: last_week)
  add_tally(ann, "North", "Teapots", 100, 4, week: week_before)
  (lea, ann, bo)
}

fn teapots_seen_by(client: TestClient) -> List<Text> {
  found = client.send(Server.breakdown.list(none, 4, :examined, entry_id(client, "Teapots"), none))
  expect found.total == Count { examined: found.rows.sum(it => it.count.examined), faulty: 68 }
  found.rows.map(it => {
    checker = it.details?.checker else "others"
    "{week_name(it.week)} {it.line} {it.count.faulty}/{it.count.examined} {checker}"
  })
}

test "a lead gets every tally, and a checker their own, with the rest pooled by week and line" {
  play(() => {
    (lea, ann, _) = hot_kiln()
    expect teapots_seen_by(lea) == [
      "Week 8 South 28/200 bo",
      "Week 8 North 30/50 bo",
      "Week 8 North 6/50 ann",
      "Week 7 North 4/100 ann",
    ]
    expect teapots_seen_by(ann) == [
      "Week 8 North 6/50 ann",
      "Week 8 North 30/50 others",
      "Week 8 South 28/200 others",
      "Week 7 North 4/100 ann",
    ]
    expect teapots_seen_by(joined("cy"))
      == ["Week 8 North 36/100 others", "Week 8 South 28/200 others", "Week 7 North 4/100 others"]
  })
}

test "a visitor gets no list, and nor does what isn't a product on a line" {
  play(() => {
    lea = open_workshop()
    (mugs, north) = (entry_id(lea, "Mugs"), entry_id(lea, "North"))
    expect anonymous().send(Server.breakdown.list(none, 4, :examined, mugs, north)) fails e
      and e.kind is :signed_out
    for (product_id, line_id) in [(north, north), (mugs, mugs), ("", north), (mugs, "")] {
      expect lea.send(Server.breakdown.list(none, 4, :examined, product_id, line_id)) fails e
        and e.kind is :not_found
    }
  })
}
