// Scenes that read back what the Compare screen says about how much a comparison rests on.
import test_tabs { css }
import server/scenarios { TestClient }
import ./charts { charted }
import ./main { play }
import ./tallies { add_tally, open_workshop }

with scenarios, test_tabs

const only_on_shared = "does better only on the products that all the compared lines share."

// North is far worse at vases, which are most of the work, but East's one mug leaves them out.
fn one_mug_workshop() -> TestClient {
  lea = open_workshop()
  add_tally(lea, "North", "Mugs", 1000, 10)
  add_tally(lea, "North", "Vases", 9000, 2700)
  add_tally(lea, "South", "Mugs", 1000, 30)
  add_tally(lea, "South", "Vases", 9000, 180)
  add_tally(lea, "East", "Mugs", 1, 0)
  lea
}

test "a line that's better at a tenth of its work is said to do better only at that" {
  play(() => {
    tab = one_mug_workshop().open_tab("/")
    expect charted(tab) == [
      "East | 0.00% 1st | 0.00% 1st",
      "North | 27.10% 3rd | 1.00% 2nd",
      "South | 2.10% 2nd | 3.00% 3rd",
    ]
    expect tab.texts(css("#rates .badge")) == ["Swaps with South", "Swaps with North"]

    caveat = "{only_on_shared} Those cover 10% of North's examined pieces and 10% of South's."
    expect tab.texts(css("#verdict")) == ["North looks worse than South, and {caveat} See why"]
    expect tab.texts(css("#reversals .caveat")) == ["North {caveat}"]
    expect tab.texts(css("#rates .coverage"))
      == ["100%", "10%", "10%"].map(it => "Coverage: {it} of its pieces are of products in the mix")

    tab.click("East")
    expect charted(tab) == ["South | 2.10% 1st | 2.10% 1st", "North | 27.10% 2nd | 27.10% 2nd"]
    expect tab.texts(css("#rates .coverage b")) == ["100%", "100%"]
    expect tab.count(css("#reversals, #rates .badge")) == 0
  })
}
