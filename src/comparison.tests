import server/scenarios { TestClient, anonymous }
import ../share/calendar { last_week, this_week, week_of }
import ./account { joined }
import ./catalog { entry_id }
import ./coverage
import ./main { play }
import ./people
import ./people { invited }
import ./tallies { add_tally, open_workshop }
import ./weeks { closing_call }

with scenarios

// Has two checkers report this week's counts, and returns the lead. Each cell is faulty / examined.
//
//            Mugs      Teapots   Vases     Raw     Fair
//   North    2/200     80/800              8.2%    4.6%
//   South    16/800    28/200              4.4%    6.8%
//   East     40/800    30/200    130/1000  10%     9%
//
// Vases are left out, so the mix is 1,800 mugs to 1,200 teapots, or 60% to 40%.
pub fn busy_workshop() -> TestClient {
  (lea, ann, bo) = (open_workshop(), joined("ann"), joined("bo"))
  add_tally(ann, "North", "Mugs", 200, 2)
  add_tally(ann, "North", "Teapots", 700, 50)
  add_tally(bo, "North", "Teapots", 100, 30)
  add_tally(bo, "South", "Mugs", 800, 16)
  add_tally(bo, "South", "Teapots", 200, 28)
  add_tally(ann, "East", "Mugs", 800, 40)
  add_tally(ann, "East", "Teapots", 200, 30)
  add_tally(bo, "East", "Vases", 1000, 130)
  lea
}

test "a period has just its own weeks, and counts those that are still open" {
  play(() => {
    lea = open_workshop()
    add_tally(lea, "North", "Mugs", 1, 0)
    add_tally(lea, "North", "Mugs", 10, 0, week: last_week)
    add_tally(lea, "North", "Mugs", 100, 0, week: week_of("2027-02-08"))
    add_tally(lea, "North", "Mugs", 1000, 0, week: week_of("2027-02-01"))
    lea.send(closing_call(lea, week: last_week))

    found = lea.send(Server.comparison.overview(last_week, 3, []))
    expect found.lines[0].count.examined == 110
    expect found.period
      == Period { first: week_of("2027-02-08"), last: last_week, this_week, open_weeks: 2 }
    expect lea.send(Server.comparison.overview(none, 1, [])).lines[0].count.examined == 1
    for edge in ["2000-01-03", "9999-12-27"] {
      expect lea.send(Server.comparison.overview(week_of(edge), 53, [])).lines.is_empty()
    }
  })
}

test "lines that tie share a place" {
  play(() => {
    lea = open_workshop()
    add_tally(lea, "East", "Mugs", 10, 2)
    add_tally(lea, "North", "Mugs", 10, 1)
    add_tally(lea, "South", "Mugs", 30, 3)
    lines = lea.send(Server.comparison.overview(none, 1, [])).lines
    expect lines.map(it => "{it.name} {it.raw.place} {it.fair?.place else 0}")
      == ["North 1 1", "South 1 1", "East 3 3"]
  })
}

test "what's retired still counts in the weeks when it was checked, and isn't listed in others" {
  play(() => {
    lea = busy_workshop()
    before = lea.send(Server.comparison.overview(none, 1, []))
    for name in ["East", "Teapots"] {
      lea.send(Server.catalog.set_retired(entry_id(lea, name), true))
    }

    expect lea.send(Server.comparison.overview(none, 1, [])) == before

    earlier = lea.send(Server.comparison.overview(last_week, 1, []))
    expect earlier.choices.map(it => it.name) == ["North", "South"]
    expect earlier.left_out.map(it => it.product) == ["Mugs", "Vases"]
  })
}

test "a visitor gets no figures" {
  play(() => {
    expect anonymous().send(Server.comparison.overview(none, 1, [])) fails e
      and e.kind is :signed_out
    expect anonymous().send(Server.coverage.gaps(this_week)) fails e and e.kind is :signed_out
    expect anonymous().send(Server.weeks.list()) fails e and e.kind is :signed_out
    expect anonymous().send(Server.weeks.summary(none)) fails e and e.kind is :signed_out
  })
}

test "a checker who has left gets no figures, but their tallies still count" {
  play(() => {
    (lea, (ann, ann_id)) = (open_workshop(), invited("ann"))
    add_tally(ann, "North", "Mugs", 10, 1)
    lea.send(Server.people.set_disabled(ann_id, true))
    asking = Server.comparison.overview(none, 1, [])
    expect ann.send(asking) fails e and e.kind is :signed_out
    expect lea.send(asking).lines[0].count == Count { examined: 10, faulty: 1 }
  })
}
