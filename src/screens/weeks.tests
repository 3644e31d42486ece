// Scenes in which a lead reads the Weeks screen, and closes a week from it, Tallies or Made.
import test_tabs { css }
import server/scenarios { wait }
import ../../share/calendar { last_week, next_week, this_week, week_before, week_of }
import ../helpers/accounts { joined, signed_in }
import ../helpers/samples { sampled_workshop }
import ../helpers/tabs { table_rows }
import ../helpers/workshop {
  add_tally, amend_faulty, closing_call, open_workshop, saving_call, set_figure, tallies_seen_by,
}
import ../main { play }
import ../weeks

with scenarios, test_tabs

test "a lead reads each week's totals, and closes one" {
  play(() => {
    (lea, ann) = (open_workshop(), joined("ann"))
    add_tally(ann, "North", "Mugs", 1500, 10, week: last_week)
    add_tally(lea, "South", "Vases", 500, 40, week: last_week)
    tab = lea.open_tab("/weeks")
    tab.click("Close Week 9")
    expect tab.has_text(css("dialog"), "This week isn't over yet. It has 0 tallies.")
    tab.click("Cancel")
    tab.click("Close Week 8")
    expect not tab.has_text(css("dialog"), "isn't over")
    tab.click("Close it for good")
    rows: List<Text> = [
      "Week 9 | Mar 1 – Mar 7, 2027 | 0 | – | – | – | Open",
      "Week 8 | Feb 22 – Feb 28, 2027 | 2 | 2,000 | 50 | 2.50% | Closed by lea on Mar 1",
    ]
    expect table_rows(tab, 7) == rows and not tab.is_visible("Close Week 8")

    anns = ann.open_tab("/weeks")
    expect table_rows(anns, 7) == rows and not anns.is_visible("Close Week 9")
    anns.click("Week 8")
    expect anns.has_text(css(".alert"), "Closed by lea on Mar 1")
    expect not anns.is_visible("Add tally") and anns.count(css("tbody button")) == 0
    anns.back()
    anns.click("2.50%")
    expect anns.texts(css("hgroup > *")) == ["Compare lines", "Feb 22 – Feb 28, 2027"]
  })
}

test "a week with no tallies keeps its period open, until the lead closes it" {
  play(() => {
    lea = open_workshop()
    add_tally(lea, "North", "Mugs", 100, 5, week: week_of("2027-02-01"))
    for week in [week_of("2027-02-01"), week_before, last_week] {
      lea.send(closing_call(lea, week: week))
    }

    tab = lea.open_tab("/?through={last_week}")
    expect tab.texts(css("hgroup p")) == ["Feb 1 – Feb 28, 2027 · 1 week is still open"]
    tab.click("Weeks")
    expect table_rows(tab, 1) == ["Week 9", "Week 8", "Week 7", "Week 6", "Week 5"]
    expect tab.texts(css("tbody button")) == ["Close Week 9", "Close Week 6"]
    tab.click("Close Week 6")
    tab.click("Close it for good")
    expect tab.texts(css("tbody button")) == ["Close Week 9"]

    tab.visit("/?through={last_week}")
    expect tab.texts(css("hgroup p")) == ["Feb 1 – Feb 28, 2027"]
    tab.visit("/?through={next_week}")
    expect tab.texts(css("hgroup p")) == ["Feb 15 – Mar 14, 2027 · 1 week is still open"]
  })
}

test "Weeks shows which weeks lack figures, and so does the warning on closing one" {
  play(() => {
    lea = sampled_workshop()
    for _ in 0..2 { add_tally(lea, "North", "Mugs", 50, 14) }
    set_figure(lea, "South", "Mugs", 8000, week: this_week)
    set_figure(lea, "East", "Vases", 0, week: week_of("2027-02-08"))
    tab = lea.open_tab("/weeks")
    expect table_rows(tab, 1) == ["Week 9", "Week 8", "Week 7", "Week 6"]
    expect tab.texts(css("tbody td:nth-child(8)")) == ["1 missing", "Complete", "–", "Complete"]

    tab.click("Close Week 9")
    expect tab.has_text(
      css("dialog"),
      "1 figure is missing, so it will never count by pieces made.",
    )
    tab.click("Close it for good")
    tab.click("1 missing")
    expect tab.has_text(css(".alert"), "This week's figures are final.")
    expect table_rows(tab, 3) == ["North | Mugs | Missing", "South | Mugs | 8,000"]
  })
}

test "a week isn't closed over a tally that came while the lead was being asked" {
  // The server refuses, unless the page has had time to hear of the tally and stops the press
  // itself.
  (delay, refusal) =
    each((0s, "The week's tallies have just changed."), (15s, "has changed since you opened it."))
  play(() => {
    (tab, ann) = (open_workshop().open_tab("/tallies"), joined("ann"))
    tab.click("Close Week 9")
    add_tally(ann, "North", "Mugs", 100, 99)
    wait(delay)
    tab.click("Close it for good")
    expect tab.has_text(css("body"), refusal)
    amend_faulty(ann, tallies_seen_by(ann)[0], 9)
  })
}

test "a week isn't closed over figures that the lead hasn't seen, even if their sum is the same" {
  (delay, refusal) =
    each((0s, "The week's figures have just changed."), (15s, "has changed since you opened it."))
  address = each("/weeks", "/tallies?week={last_week}", "/made?week={last_week}")
  play(() => {
    (tab, admin) = (sampled_workshop().open_tab(address), signed_in("admin"))
    tab.click("Close Week 8")
    expect not tab.has_text(css("dialog"), "missing")
    admin.send(saving_call(admin, "North", [("Mugs", 8000), ("Teapots", 2000)]))
    wait(delay)
    tab.click("Close it for good")
    expect tab.has_text(css("body"), refusal)
    expect admin.send(Server.weeks.summary(last_week)).closing is none

    tab.click("Close Week 8")
    tab.click("Close it for good")
    expect admin.send(Server.weeks.summary(last_week)).closing is not none
  })
}

test "a week that hasn't begun offers a lead nothing on Tallies or Made but the way back" {
  (screen, heading) = each(("tallies", "Week 9 tallies"), ("made", "Pieces made in Week 9"))
  play(() => {
    tab = open_workshop().open_tab("/{screen}?week={next_week}")
    expect tab.is_visible("This week hasn't begun yet.")
    expect tab.count(css("main form, #open-lines")) == 0 and not tab.is_visible("Close Week 10")
    tab.click("Back to this week")
    expect tab.is_visible(heading) and tab.is_visible("Close Week 9")
    expect tab.count(css("main form, #open-lines")) == 1
  })
}
