// Scenes that read back the Compare screen by pieces made. Their counts and figures are given above
// `sampled_workshop`.
import calls { Edit }
import test_tabs { BrowserTab, css }
import server/scenarios { TestClient, wait }
import ../../share/calendar { last_week, this_week }
import ../helpers/accounts { joined }
import ../helpers/samples { sampled_workshop }
import ../helpers/tabs { charted, table_rows }
import ../helpers/workshop {
  add_tally, closing_call, open_workshop, retire, saving_call, set_figure, tallies_seen_by,
}
import ../main { play }
import ../tallies { Report }

with scenarios, test_tabs

const by_examined: List<Text> = ["North | 5.50% 1st | 5.50% 1st", "South | 8.00% 2nd | 8.00% 2nd"]
const by_made: List<Text> = ["North | 8.20% 2nd | 4.15% 1st", "South | 4.40% 1st | 6.20% 2nd"]
const no_rates = "There are no rates by pieces made, since each week that has tallies in this period lacks a figure."

fn open_by_made(client: TestClient) -> BrowserTab { client.open_tab("/?pieces=made") }
fn mix_of(tab: BrowserTab) -> Text { tab.texts(css("#mix li > *")).join(" ") }
fn weeks_left_out(tab: BrowserTab) -> List<Text> { tab.texts(css("#incomplete li div > *")) }

test "samples of one size hide who had the difficult work, and the pieces made show it" {
  play(() => {
    _ = sampled_workshop()
    tab = joined("ann").open_tab("/")
    expect charted(tab) == by_examined and tab.count(css("#reversals, #rates .badge")) == 0
    expect tab.is_visible("Fault rates by pieces examined")

    tab.click("By pieces made")
    tab.reload()
    expect tab.address().ends_with("/?pieces=made") and tab.is_visible("Fault rates by pieces made")
    expect charted(tab) == by_made and mix_of(tab) == "Mugs 65% Teapots 35%"
    expect tab.texts(css("#rates .name small"))
      == ["22 faulty of 400 examined", "32 faulty of 400 examined"]
    expect tab.texts(css("#verdict")) == [
      "North looks worse than South, but does better with the same mix. That could still be chance. See why",
    ]
    expect tab.texts(css("#reversals h3")) == ["Teapots made North look worse than South"]
    expect tab.has_text(css(".why"), "It's difficult work, and North had more of it.")
    expect tab.has_text(css(".work"), "the pieces that it made")
    expect tab.texts(css("#reversals .share"))
      == ["80% of its work, 10.00% faulty", "20% of its work, 14.00% faulty"]
    expect table_rows(tab, 4) == [
      "Teapots | 12.00% 48 faulty of 400 examined Output: 14,000 | 10.00% 20 faulty of 200 examined Output: 8,000 | 14.00% 28 faulty of 200 examined Output: 6,000",
      "Mugs | 1.50% 6 faulty of 400 examined Output: 26,000 | 1.00% 2 faulty of 200 examined Output: 2,000 | 2.00% 4 faulty of 200 examined Output: 24,000",
      "Vases Left out | Not checked | Not checked | Not checked",
    ]
    expect tab.count(css("#incomplete")) == 0

    tab.click("By pieces examined")
    expect charted(tab) == by_examined
  })
}

test "what was made but not checked changes no rate, and counts against the line's coverage" {
  play(() => {
    lea = sampled_workshop()
    set_figure(lea, "North", "Vases", 10_000)
    set_figure(lea, "South", "Vases", 0)
    if each(false, true) { retire(lea, "Vases") }
    tab = open_by_made(lea)
    expect charted(tab) == by_made
    expect tab.texts(css("#left-out div > *"))
      == ["Vases", "Made but not checked on North · Not made on South"]
    unchecked = "Made but not checked Output: 10,000"
    expect table_rows(tab, 4)[2] == "Vases Left out | {unchecked} | {unchecked} | Not made"
    expect tab.texts(css("#rates .coverage"))
      == ["50%", "100%"].map(it => "Coverage: {it} of its pieces made are of products in the mix")
    expect tab.count(css(".caveat")) == 0
    expect tab.texts(css("#reversals .share"))[0] == "80% of its work, 10.00% faulty"

    set_figure(lea, "North", "Vases", 10_001)
    wait(15s)
    caveat = "Those cover just under 50% of North's pieces made and 100% of South's."
    expect tab.has_text(css("#verdict"), caveat) and tab.has_text(css(".caveat"), caveat)
  })
}

test "a product that no line made is Not made on each, and Not checked in the whole workshop" {
  play(() => {
    lea = open_workshop()
    for line in ["North", "South"] {
      add_tally(lea, line, "Mugs", 100, 1)
      lea.send(saving_call(lea, line, [("Mugs", 1000), ("Vases", 0)], week: this_week))
    }

    retire(lea, "Teapots")
    tab = open_by_made(lea)
    expect tab.texts(css("#products thead th")) == ["Product", "Whole workshop", "North", "South"]
    expect table_rows(tab, 4)[1] == "Vases Left out | Not checked | Not made | Not made"
    expect tab.texts(css("#left-out div > *")) == ["Vases", "Not made on any of these lines"]
  })
}

test "a line with no tallies isn't compared, but what it made weighs in the mix" {
  play(() => {
    lea = sampled_workshop()
    set_figure(lea, "East", "Teapots", 12_000)
    set_figure(lea, "East", "Vases", 500)
    tab = open_by_made(lea)
    expect tab.is_disabled("East (no tallies)") and mix_of(tab) == "Mugs 50% Teapots 50%"
    expect tab.texts(css("#left-out small"))
      == ["Made but not checked on East · Not checked on any of these lines"]

    retire(lea, "East")
    wait(15s)
    expect charted(tab) == ["North | 8.20% 2nd | 5.50% 1st", "South | 4.40% 1st | 8.00% 2nd"]
  })
}

test "a week that lacks a figure is left out whole, until it has it" {
  play(() => {
    lea = sampled_workshop()
    add_tally(lea, "North", "Mugs", 100, 28)
    set_figure(lea, "South", "Mugs", 8000, week: this_week)
    tab = open_by_made(lea)
    left_out: List<Text> = ["Week 9 (Mar 1 – Mar 7, 2027): 1 figure missing", "North's Mugs"]
    expect charted(tab) == by_made and mix_of(tab) == "Mugs 65% Teapots 35%"
    expect weeks_left_out(tab) == left_out
    expect tab.attribute(css("#incomplete a"), "href") == "/made"

    tab.click("1 week")
    expect charted(tab) == [] and tab.is_visible(no_rates) and weeks_left_out(tab) == left_out
    expect tab.is_disabled("North (no tallies in complete weeks)")

    tab.click("4 weeks")
    set_figure(lea, "North", "Mugs", 2000, week: this_week)
    wait(15s)
    expect mix_of(tab) == "Mugs 72% Teapots 28%"
    expect charted(tab) == ["South | 3.89% 1st | 5.36% 1st", "North | 10.00% 2nd | 10.00% 2nd"]
    expect tab.count(css("#incomplete, #reversals, #rates .badge")) == 0
  })
}

test "an output is never less than was examined, and a figure of zero isn't a missing one" {
  play(() => {
    lea = sampled_workshop()
    set_figure(lea, "North", "Mugs", 0)
    tab = open_by_made(lea)
    expect charted(tab) == ["North | 9.78% 2nd | 4.30% 1st", "South | 4.40% 1st | 6.40% 2nd"]
    expect tab.texts(css("#products td:nth-child(3)"))[1]
      == "1.00% 2 faulty of 200 examined Output: 200 More examined than made"
    expect tab.count(css("#products .badge.warning")) == 1

    set_figure(lea, "North", "Mugs", 200)
    wait(15s)
    expect tab.count(css("#products .badge.warning")) == 0

    set_figure(lea, "North", "Mugs", none)
    wait(15s)
    expect tab.is_visible(no_rates)
    expect tab.attribute(css("#incomplete a"), "href") == "/made?week=2027-02-22"
    expect weeks_left_out(tab)
      == ["Week 8 (Feb 22 – Feb 28, 2027): 1 figure missing", "North's Mugs"]
  })
}

test "few pieces go by those examined, and their part of the mix by those made" {
  play(() => {
    lea = sampled_workshop()
    tally =
      tallies_seen_by(lea, week: last_week).first_where(it => it.report.faulty == 20) else never
    recount = Edit.of(tally.report, Report { ..tally.report, examined: 20, faulty: 2 })
    _ = lea.send(Server.tallies.amend(last_week, tally.id, recount))
    tab = open_by_made(lea)
    expect charted(tab) == by_made and tab.count(css(".few-pieces")) == 1
    expect tab.texts(css("#rates li:first-child .few-pieces"))
      == ["35% of the mix rests on fewer than 30 examined pieces per product"]
    expect tab.texts(css("#products .badge.warning")) == ["Few pieces"]
  })
}

// That's how every closed week was, before there were figures.
test "a week that was closed with no figures counts only by pieces examined" {
  play(() => {
    lea = open_workshop()
    for (line, mugs, teapots) in [("North", 2, 20), ("South", 4, 28)] {
      add_tally(lea, line, "Mugs", 200, mugs, week: last_week)
      add_tally(lea, line, "Teapots", 200, teapots, week: last_week)
    }

    lea.send(closing_call(lea, week: last_week))
    if each(false, true) {
      for line in ["East", "North", "South"] { retire(lea, line) }
    }

    tab = lea.open_tab("/")
    expect charted(tab) == by_examined and tab.count(css("#incomplete")) == 0
    tab.click("By pieces made")
    expect tab.is_visible(no_rates)
    expect weeks_left_out(tab) == [
      "Week 8 (Feb 22 – Feb 28, 2027): 4 figures missing",
      "North's Mugs, North's Teapots, South's Mugs, South's Teapots",
    ]
  })
}
