import server/scenarios { anonymous }
import ../share/calendar { last_week, this_week, week_of }
import ./counts { Count }
import ./helpers/accounts { invited }
import ./helpers/samples { busy_workshop }
import ./helpers/workshop { add_tally, closing_call, open_workshop, retire }
import ./main { play }
import ./people
import ./still_to_check

with scenarios

test "a period has just its own weeks, and counts those that are still open" {
  play(() => {
    lea = open_workshop()
    add_tally(lea, "North", "Mugs", 1, 0)
    add_tally(lea, "North", "Mugs", 10, 0, week: last_week)
    add_tally(lea, "North", "Mugs", 100, 0, week: week_of("2027-02-08"))
    add_tally(lea, "North", "Mugs", 1000, 0, week: week_of("2027-02-01"))
    lea.send(closing_call(lea, week: last_week))

    found = lea.send(Server.comparison.overview(last_week, 3, []))
    expect found.lines[0].count.examined == 110
    expect found.period
      == Period { first: week_of("2027-02-08"), last: last_week, this_week, open_weeks: 2 }
    expect lea.send(Server.comparison.overview(none, 1, [])).lines[0].count.examined == 1
    for edge in ["2000-01-03", "9999-12-27"] {
      expect lea.send(Server.comparison.overview(week_of(edge), 53, [])).lines.is_empty()
    }
  })
}

test "lines that tie share a place" {
  play(() => {
    lea = open_workshop()
    add_tally(lea, "East", "Mugs", 10, 2)
    add_tally(lea, "North", "Mugs", 10, 1)
    add_tally(lea, "South", "Mugs", 30, 3)
    lines = lea.send(Server.comparison.overview(none, 1, [])).lines
    expect lines.map(it => "{it.name} {it.raw.place} {it.fair?.place else 0}")
      == ["North 1 1", "South 1 1", "East 3 3"]
  })
}

test "what's retired still counts in the weeks when it was checked, and isn't listed in others" {
  play(() => {
    lea = busy_workshop()
    before = lea.send(Server.comparison.overview(none, 1, []))
    for name in ["East", "Teapots"] { retire(lea, name) }

    expect lea.send(Server.comparison.overview(none, 1, [])) == before

    earlier = lea.send(Server.comparison.overview(last_week, 1, []))
    expect earlier.choices.map(it => it.name) == ["North", "South"]
    expect earlier.left_out.map(it => it.product) == ["Mugs", "Vases"]
  })
}

test "a visitor gets no comparison, no weeks and no list of what's still to check" {
  play(() => {
    expect anonymous().send(Server.comparison.overview(none, 1, [])) fails e
      and e.kind is :signed_out
    expect anonymous().send(Server.still_to_check.gaps(this_week)) fails e and e.kind is :signed_out
    expect anonymous().send(Server.weeks.list()) fails e and e.kind is :signed_out
    expect anonymous().send(Server.weeks.summary(none)) fails e and e.kind is :signed_out
  })
}

test "a checker who has left gets no comparison, but their tallies still count" {
  play(() => {
    (lea, (ann, ann_id)) = (open_workshop(), invited("ann"))
    add_tally(ann, "North", "Mugs", 10, 1)
    lea.send(Server.people.set_disabled(ann_id, true))
    asking = Server.comparison.overview(none, 1, [])
    expect ann.send(asking) fails e and e.kind is :signed_out
    expect lea.send(asking).lines[0].count == Count { examined: 10, faulty: 1 }
  })
}
