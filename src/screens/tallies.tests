// Scenes in which checkers and leads use the Tallies screen.
import test_tabs { css }
import server/scenarios { wait }
import ../../share/calendar { last_week }
import ../helpers/accounts { joined }
import ../helpers/samples { sampled_workshop }
import ../helpers/tabs { amend_by_form, fill_in, table_rows }
import ../helpers/workshop {
  add_tally, closed_refusal, closing_call, open_workshop, retire, set_figure, tallies_seen_by,
}
import ../main { play }

with scenarios, test_tabs

test "a checker reports tallies, and reads them back with their rates and totals" {
  play(() => {
    _ = open_workshop()
    tab = joined("ann").open_tab("/tallies")
    expect tab.is_visible("Week 9 tallies") and tab.is_visible("Mar 1 – Mar 7, 2027")
    expect tab.is_visible("No tallies in this week.")
    fill_in(tab, "North", "Teapots", "80", "6")
    tab.click("Add tally")
    expect tab.value("Pieces examined") == "" and tab.value("Faulty pieces") == ""
    fill_in(tab, "South", "Mugs", "50000", "1")
    tab.click("Add tally")

    expect table_rows(tab, 5)
      == ["Mugs | South | 50,000 | 1 | <0.01%", "Teapots | North | 80 | 6 | 7.50%"]
    expect tab.is_visible("2 tallies: 50,080 examined, 7 faulty")
  })
}

test "a mistake in a tally is explained, and what was typed stays" {
  (examined, faulty, message) = each(
    ("10", "11", "There can't be more faulty pieces than were examined."),
    ("0", "0", "Enter a number from 1 to 1,000,000."),
    ("10", "-1", "Enter a number from 0 to 1,000,000."),
  )
  play(() => {
    (lea, tab) = (open_workshop(), joined("ann").open_tab("/tallies"))
    fill_in(tab, "North", "Mugs", examined, faulty)
    tab.click("Add tally")
    expect tab.is_visible(message) and tab.value("Pieces examined") == examined
    expect tallies_seen_by(lea).is_empty()
  })
}

test "a blank count of faults isn't taken for zero" {
  play(() => {
    (lea, tab) = (open_workshop(), joined("ann").open_tab("/tallies"))
    fill_in(tab, "North", "Mugs", "10", "")
    tab.click("Add tally")
    expect tallies_seen_by(lea).is_empty()
  })
}

test "a late tally goes in the week that's shown" {
  play(() => {
    (lea, tab) = (open_workshop(), joined("ann").open_tab("/tallies"))
    expect tab.is_disabled("A week later")
    tab.click("A week earlier")
    fill_in(tab, "North", "Mugs", "10", "1")
    tab.click("Add tally")
    expect tab.is_visible("Your tally is in Week 8.")
    expect tallies_seen_by(lea, week: last_week).size == 1 and tallies_seen_by(lea).is_empty()
  })
}

test "a tally is added once, whatever the network does" {
  play(() => {
    (lea, tab) = (open_workshop(), joined("ann").open_tab("/tallies"))
    fill_in(tab, "North", "Mugs", "10", "1")
    tab.set_network(each(:lost_request(1), :lost_reply(1), :repeat(5s)))
    tab.click("Add tally")
    wait(45s)
    expect tallies_seen_by(lea).size == 1
  })
}

test "a checker is told if their product was retired while they typed" {
  play(() => {
    (lea, tab) = (open_workshop(), joined("ann").open_tab("/tallies"))
    fill_in(tab, "North", "Mugs", "10", "1")
    for name in ["Mugs", "Vases"] { retire(lea, name) }

    wait(15s)
    expect tab.count(css("option", text: "Vases")) == 0
    tab.click("Add tally")
    expect tab.is_visible("Mugs has been retired.")
  })
}

test "a lead's open screen gains each checker's tallies, with their names" {
  play(() => {
    tab = open_workshop().open_tab("/tallies")
    add_tally(joined("ann"), "North", "Mugs", 40, 1)
    add_tally(joined("bo"), "East", "Vases", 10, 0)
    wait(15s)
    expect table_rows(tab, 6)
      == ["Vases | East | 10 | 0 | 0.00% | bo", "Mugs | North | 40 | 1 | 2.50% | ann"]
    tab.type("Search", "ann")
    expect tab.is_visible("1 tally: 40 examined, 1 faulty")
  })
}

test "a checker amends a tally twice, the lead sees what it first said, and it's withdrawn" {
  play(() => {
    (lea, ann) = (open_workshop(), joined("ann"))
    add_tally(ann, "North", "Mugs", 200, 50)
    tab = ann.open_tab("/tallies")
    tab.click("Amend Mugs on North")
    tab.click("Save")
    expect tab.count(css(".amended")) == 0
    for faulty in ["4", "5"] {
      tab.click("Amend Mugs on North")
      amend_by_form(tab, faulty)
    }

    expect table_rows(tab, 5) == ["Mugs | North | 200 | 5 | 2.50%"]
    office = lea.open_tab("/tallies")
    expect office.is_visible("Amended from 50 faulty of 200 Mugs on North")
    expect office.count(css("tbody button")) == 0

    tab.click("Withdraw Mugs on North")
    tab.click("Cancel")
    expect tallies_seen_by(lea).size == 1
    tab.click("Withdraw Mugs on North")
    tab.click(css("dialog .danger"))
    expect tab.is_visible("No tallies in this week.")
  })
}

test "a lead sees what an amended tally's note first said" {
  play(() => {
    (lea, tab) = (open_workshop(), joined("ann").open_tab("/tallies"))
    fill_in(tab, "North", "Mugs", "100", "5")
    tab.type("Note (optional)", "Kiln too hot")
    tab.click("Add tally")
    tab.click("Amend Mugs on North")
    tab.type(css("dialog .fields + div input"), "All fine")
    tab.click("Save")
    expect lea.open_tab("/tallies").texts(css(".amended"))
      == ["Amended from 5 faulty of 100 Mugs on North, with the note “Kiln too hot”"]
  })
}

test "a checker picks something that nobody has checked this week, and it leaves the list" {
  play(() => {
    lea = open_workshop()
    for name in ["East", "Vases"] { retire(lea, name) }

    add_tally(lea, "North", "Mugs", 10, 0)
    add_tally(lea, "South", "Mugs", 10, 0, week: last_week)
    tab = joined("ann").open_tab("/tallies")
    gaps = css("#gaps strong, #gaps button")
    expect tab.texts(gaps) == ["North", "Teapots", "South", "Mugs", "Teapots"]

    tab.click("Check Teapots on North")
    expect tab.is_focused("Pieces examined")
    tab.type("Pieces examined", "20")
    tab.type("Faulty pieces", "2")
    tab.click("Add tally")
    expect tab.texts(gaps) == ["South", "Mugs", "Teapots"]
  })
}

test "what's still to check has that week's figures, and leaves out what wasn't made" {
  play(() => {
    lea = sampled_workshop()
    retire(lea, "East")
    set_figure(lea, "North", "Vases", 10_000)
    set_figure(lea, "South", "Vases", 0)
    tab = joined("ann").open_tab("/tallies")
    gaps = css("#gaps strong, #gaps button")
    expect tab.texts(gaps)
      == ["North", "Mugs", "Teapots", "Vases", "South", "Mugs", "Teapots", "Vases"]
    tab.click("A week earlier")
    expect tab.texts(gaps) == ["North", "Vases (10,000 made)"]
  })
}

test "a checker who is amending when the week closes is told why it isn't saved" {
  play(() => {
    (lea, ann) = (open_workshop(), joined("ann"))
    add_tally(ann, "North", "Mugs", 100, 5)
    tab = ann.open_tab("/tallies")
    tab.click("Amend Mugs on North")
    lea.send(closing_call(lea))
    wait(15s)
    amend_by_form(tab, "0")
    expect tab.is_visible(closed_refusal) and tallies_seen_by(ann)[0].report.faulty == 5
  })
}

test "a checker whose new tally is overtaken by the closing is told that it wasn't saved" {
  play(() => {
    (lea, tab) = (open_workshop(), joined("ann").open_tab("/tallies"))
    fill_in(tab, "North", "Mugs", "10", "1")
    tab.set_network(:late_request(3s), only: "/_calls/tallies/add")
    tab.click("Add tally")
    lea.send(closing_call(lea))
    wait(5s)
    expect tab.has_text(css("body"), closed_refusal) and tallies_seen_by(lea).is_empty()
  })
}
