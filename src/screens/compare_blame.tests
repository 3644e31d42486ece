// Scenes that read back which product a card on Compare blames.
import test_tabs { css }
import server/scenarios { wait }
import ../../share/calendar { this_week }
import ../catalog
import ../figures { Figure }
import ../helpers/workshop { add_tally, open_workshop, rename, set_figure }
import ../main { play }

with scenarios, test_tabs

// A line, a product, and the pieces that were examined and faulty.
type Sample = (Str, Str, Int, Int)

// North is worse at mugs, and five times better at teapots.
const uneven_skills: List<Sample> = [
  ("North", "Mugs", 200, 20), ("North", "Teapots", 1000, 50),
  ("South", "Mugs", 2000, 50), ("South", "Teapots", 100, 25),
]

const harder = "It's difficult work, and North had more of it."
const not_harder = "Harder work doesn't explain this one."

// Each figure is the pieces examined, so both kinds of pieces have to give this card.
fn expect_card(samples: [Sample], product: Str, reason: Str, rates: List<Text>? = none) {
  lea = open_workshop()
  lea.send(Server.catalog.add(:product, "Bowls"))
  for (line, name, examined, faulty) in samples {
    add_tally(lea, line, name, examined, faulty)
    set_figure(lea, line, name, Figure.of(examined), week: this_week)
  }

  for address in ["/", "/?pieces=made"] {
    tab = lea.open_tab(address)
    expect tab.texts(css("#reversals h3")) == ["{product} made North look worse than South"]
    expect tab.has_text(css(".why"), reason)
    if rates is some(shown) {
      expect tab.texts(css("g.better text")) + tab.texts(css("g.worse text")) == shown
    }
  }
}

test "a product that helped the better line isn't blamed, though it had the most faults" {
  play(() => {
    expect_card(uneven_skills, "Mugs", not_harder, rates: ["5.83%", "8.33%", "3.57%", "10.00%"])
  })
}

// Without the vases, the raw gap is 2.26 points. With 37 of 60 it's 62/1260, and they add 31/1260.
test "a harder product is blamed only if it added at least half of the raw gap" {
  (examined, faulty, product, reason) =
    each((1, 1, "Mugs", not_harder), (60, 36, "Mugs", not_harder), (60, 37, "Vases", harder))
  play(() => expect_card(uneven_skills + [("North", "Vases", examined, faulty)], product, reason))
}

// Of a raw gap of 5 points, the bowls add 1.8, the teapots 2.2 and the vases 2.0.
test "harder products are the reason if they added half of the gap together, though none did alone" {
  samples: List<Sample> = [
    ("North", "Mugs", 100, 1), ("North", "Bowls", 300, 30),
    ("North", "Teapots", 300, 36), ("North", "Vases", 300, 33),
    ("South", "Mugs", 700, 14), ("South", "Bowls", 100, 11),
    ("South", "Teapots", 100, 13), ("South", "Vases", 100, 12),
  ]
  play(() => expect_card(samples, "Teapots", harder))
}

test "of two products that tie, the first by name is blamed, and an open card follows a renaming" {
  play(() => {
    lea = open_workshop()
    add_tally(lea, "North", "Mugs", 200, 2)
    add_tally(lea, "South", "Mugs", 800, 16)
    for product in ["Vases", "Teapots"] {
      add_tally(lea, "North", product, 400, 40)
      add_tally(lea, "South", product, 100, 14)
    }

    tab = lea.open_tab("/")
    expect tab.texts(css("#reversals h3")) == ["Teapots made North look worse than South"]
    expect tab.has_text(css(".why"), "{harder} There 10.00% of it was faulty, against 1.00% for")

    rename(lea, "Teapots", "Wine jugs")
    wait(15s)
    expect tab.texts(css("#reversals h3")) == ["Vases made North look worse than South"]
  })
}
