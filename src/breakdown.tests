import server/scenarios { TestClient, anonymous }
import ../share/calendar { week_name }
import ./helpers/accounts { joined }
import ./helpers/samples { hot_kiln }
import ./helpers/workshop { entry_id, open_workshop }
import ./main { play }

with scenarios

fn teapots_seen_by(client: TestClient) -> List<Text> {
  found = client.send(Server.breakdown.list(none, 4, :examined, entry_id(client, "Teapots"), none))
  expect found.total == Count { examined: found.rows.sum(it => it.count.examined), faulty: 68 }
  found.rows.map(it => {
    checker = it.details?.checker else "others"
    "{week_name(it.week)} {it.line} {it.count.faulty}/{it.count.examined} {checker}"
  })
}

test "a lead gets every tally, and a checker their own, with the rest pooled by week and line" {
  play(() => {
    (lea, ann, _) = hot_kiln()
    expect teapots_seen_by(lea) == [
      "Week 8 South 28/200 bo",
      "Week 8 North 30/50 bo",
      "Week 8 North 6/50 ann",
      "Week 7 North 4/100 ann",
    ]
    expect teapots_seen_by(ann) == [
      "Week 8 North 6/50 ann",
      "Week 8 North 30/50 others",
      "Week 8 South 28/200 others",
      "Week 7 North 4/100 ann",
    ]
    expect teapots_seen_by(joined("cy"))
      == ["Week 8 North 36/100 others", "Week 8 South 28/200 others", "Week 7 North 4/100 others"]
  })
}

test "a visitor gets no list, and nor does what isn't a product on a line" {
  play(() => {
    lea = open_workshop()
    (mugs, north) = (entry_id(lea, "Mugs"), entry_id(lea, "North"))
    expect anonymous().send(Server.breakdown.list(none, 4, :examined, mugs, north)) fails e
      and e.kind is :signed_out
    for (product_id, line_id) in [(north, north), (mugs, mugs), ("", north), (mugs, "")] {
      expect lea.send(Server.breakdown.list(none, 4, :examined, product_id, line_id)) fails e
        and e.kind is :not_found
    }
  })
}
