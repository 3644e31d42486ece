// Scenes that read back the Compare screen. Their rates are worked out above `busy_workshop`.
import test_tabs { css }
import server/scenarios { wait }
import ../catalog
import ../helpers/accounts { signed_in }
import ../helpers/samples { busy_workshop }
import ../helpers/tabs { charted, table_rows }
import ../helpers/workshop { add_tally, open_workshop }
import ../main { play }

with scenarios, test_tabs

test "a checker sees everyone's counts pooled, with each raw rate beside the fair one" {
  play(() => {
    _ = busy_workshop()
    tab = signed_in("ann").open_tab("/")
    expect tab.is_visible("Feb 8 – Mar 7, 2027 · 4 weeks are still open")
    expect charted(tab) == [
      "North | 8.20% 2nd | 4.60% 1st",
      "South | 4.40% 1st | 6.80% 2nd",
      "East | 10.00% 3rd | 9.00% 3rd",
    ]
    expect tab.texts(css("#rates .name small"))
      == ["82 faulty of 1,000", "44 faulty of 1,000", "200 faulty of 2,000"]
    expect tab.texts(css("#rates .axis span")) == ["0%", "2%", "4%", "6%", "8%", "10%"]
    expect tab.attribute(css("#rates li:first-child .raw"), "style") == "width: 82%;"
    expect tab.attribute(css("#rates li:first-child .fair"), "style") == "width: 46%;"
    expect tab.texts(css("#mix li > *")) == ["Mugs", "60%", "Teapots", "40%"]
    expect tab.texts(css("#left-out div > *")) == ["Vases", "Not checked on North or South"]
  })
}

test "a line that's set aside still shapes the mix, and the choice lasts through a reload" {
  play(() => {
    tab = busy_workshop().open_tab("/")
    tab.click("East")
    tab.reload()
    expect charted(tab) == ["North | 8.20% 2nd | 4.60% 1st", "South | 4.40% 1st | 6.80% 2nd"]
    expect tab.texts(css("#left-out small")) == ["Not checked on any of these lines"]

    tab.click("North")
    tab.click("South")
    expect tab.is_visible("Tick the lines that you'd like to compare.")
    tab.click("East")
    expect tab.texts(css("#mix li > *")) == ["Mugs", "45%", "Teapots", "30%", "Vases", "25%"]
  })
}

test "a product joins an open screen's mix once the last line has been checked on it" {
  play(() => {
    lea = busy_workshop()
    tab = lea.open_tab("/")
    add_tally(lea, "North", "Vases", 500, 0)
    wait(15s)
    expect tab.texts(css("#left-out small")) == ["Not checked on South"]
    add_tally(lea, "South", "Vases", 500, 50)
    wait(15s)

    // The mix is now 36% mugs, 24% teapots and 40% vases.
    expect tab.texts(css("#rates .bar.fair b")) == ["2.76%", "8.08%", "10.60%"]
    expect tab.texts(css("#rates .axis span")).last() == "15%"
    expect tab.count(css("#left-out")) == 0
  })
}

test "lines with nothing in common get no fair rate, and one with no tallies isn't charted" {
  play(() => {
    lea = open_workshop()
    add_tally(lea, "North", "Mugs", 100, 3)
    add_tally(lea, "South", "Vases", 100, 0)
    tab = lea.open_tab("/")
    expect charted(tab) == ["South | 0.00% 1st | No fair rate", "North | 3.00% 2nd | No fair rate"]
    expect tab.has_text(css("#verdict"), "no product in common")
    expect tab.is_disabled("East (no tallies)")
  })
}

test "a single line has its rates and its mix, and is told that a comparison takes two" {
  play(() => {
    lea = open_workshop()
    add_tally(lea, "North", "Mugs", 100, 1)
    add_tally(lea, "North", "Teapots", 300, 30)
    tab = lea.open_tab("/")
    expect tab.texts(css("#verdict")) == ["It takes two lines to make a comparison."]
    expect charted(tab) == ["North | 7.75% 1st | 7.75% 1st"]
    expect tab.texts(css("#mix li > *")) == ["Mugs", "25%", "Teapots", "75%"]
  })
}

test "an empty workshop or period says what to do next" {
  play(() => {
    expect signed_in("admin").open_tab("/").is_visible("Open the workshop")
    tab = busy_workshop().open_tab("/")
    tab.click("13 weeks")
    tab.click("A week earlier")
    expect tab.is_visible("Nov 30, 2026 – Feb 28, 2027 · 13 weeks are still open")
    expect tab.is_visible("Nothing was checked in this period.")
    tab.click("Back to this week")
    expect charted(tab).size == 3
  })
}

test "the pair that reverses is highlighted, with the product to blame" {
  play(() => {
    tab = busy_workshop().open_tab("/")
    expect tab.texts(css("#verdict")) == [
      "North looks worse than South, but does better with the same mix. That could still be chance. See why",
    ]
    expect tab.texts(css("#rates .badge")) == ["Swaps with South", "Swaps with North"]
    expect tab.texts(css("#reversals h3")) == ["Teapots made North look worse than South"]

    // Those are North's own rates for teapots and for mugs.
    expect tab.has_text(
      css(".why"),
      "10.00% of it was faulty, against 1.00% for the kind of work that South had instead.",
    )
    expect tab.texts(css("#reversals dt, #reversals .share"))
      == ["North", "80% of its work, 10.00% faulty", "South", "20% of its work, 14.00% faulty"]
    expect tab.attribute(css("#reversals dd:first-of-type div"), "style") == "width: 80%;"
    expect tab.texts(css("g.better text")) == ["8.20%", "4.60%"]
    expect tab.texts(css("g.worse text")) == ["4.40%", "6.80%"]

    // The fair gap is 2.2 points, and chance allows 2.4.
    expect tab.count(css(".chance")) == 1

    // The drawing runs from 8.2% at 20 down to 4.4% at 120.
    expect ["y1", "y2"].map(end => tab.attribute(css("g.better line"), end) else "")
      == ["20", "115"]
    expect ["y1", "y2"].map(end => tab.attribute(css("g.worse line"), end) else "") == ["120", "57"]

    tab.click("South")
    expect tab.has_text(css("#verdict"), "No pair of lines changes order")
    expect tab.count(css("#reversals, #rates .badge")) == 0
  })
}

test "every reversed pair gets a card, even if the product to blame is left out" {
  play(() => {
    lea = open_workshop()
    for (line, faulty) in [("North", 10), ("East", 30), ("South", 40)] {
      add_tally(lea, line, "Mugs", 1000, faulty)
    }

    add_tally(lea, "North", "Vases", 1000, 300)
    tab = lea.open_tab("/")
    expect tab.has_text(css("#verdict"), "the same mix. 1 more pair reverses too.")
    expect tab.count(css(".chance")) == 0
    expect tab.texts(css("#reversals h3"))
      == ["Vases made North look worse than South", "Vases made North look worse than East"]
    expect tab.texts(css("#reversals .share"))[..2]
      == ["50% of its work, 30.00% faulty", "Vases not checked"]
  })
}

test "a card doesn't speak of difficult work if both lines had the same" {
  play(() => {
    lea = open_workshop()
    for (line, mugs, teapots) in [("North", 1, 20), ("South", 5, 10)] {
      add_tally(lea, line, "Mugs", 100, mugs)
      add_tally(lea, line, "Teapots", 100, teapots)
    }

    add_tally(lea, "East", "Mugs", 5000, 1000)
    expect lea.open_tab("/").has_text(css(".why"), "Harder work doesn't explain this one.")
  })
}

test "the table has the hardest product first, and gives no rate for what wasn't checked" {
  play(() => {
    lea = busy_workshop()
    add_tally(lea, "South", "Vases", 25, 0)
    tab = lea.open_tab("/")
    expect tab.texts(css("#products thead th"))
      == ["Product", "Whole workshop", "North", "South", "East"]
    expect table_rows(tab, 4) == [
      "Vases Left out | 12.68% 130 faulty of 1,025 | Not checked | Few pieces 0.00% 0 faulty of 25",
      "Teapots | 11.50% 138 faulty of 1,200 | 10.00% 80 faulty of 800 | 14.00% 28 faulty of 200",
      "Mugs | 3.22% 58 faulty of 1,800 | 1.00% 2 faulty of 200 | 2.00% 16 faulty of 800",
    ]

    tab.click("North")
    expect tab.texts(css("#products thead th"))[2..] == ["South", "East"]
    expect tab.texts(css("#products td:last-child b")) == ["13.00%", "15.00%", "5.00%"]
  })
}

test "the lines that keep a product out of the fair rates can all be read" {
  play(() => {
    lea = busy_workshop()
    lea.send(Server.catalog.add(:line, "Hand finishing"))
    add_tally(lea, "Hand finishing", "Mugs", 100, 1)
    tab = lea.open_tab("/")
    tab.resize(1100, 800)
    expect tab.is_visible("Not checked on Hand finishing, North, or South")
    expect not tab.overflows_horizontally(css("#left-out small"))
  })
}
