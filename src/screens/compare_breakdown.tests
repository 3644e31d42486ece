// Scenes that open the tallies behind a count on Compare. Their counts are given above `hot_kiln`.
import calls { Seen }
import test_tabs { BrowserTab, css, open_blank_tab }
import server/scenarios { wait }
import ../../share/calendar { last_week, week_before }
import ../helpers/accounts { joined, sign_in_by_form }
import ../helpers/samples { hot_kiln }
import ../helpers/workshop {
  add_tally, amend_faulty, closing_call, rename, report_of, retire, saving_call, set_figure,
  tallies_seen_by,
}
import ../main { play }
import ../tallies { Report }

with scenarios, test_tabs

const norths_teapots: List<Text> = [
  "Week 8 | North | 50 | 30 | 60.00% | bo | kiln ran hot",
  "Week 8 | North | 50 | 6 | 12.00% | ann | ",
  "Week 7 | North | 100 | 4 | 4.00% | ann | ",
  "Total: 40 faulty of 200 (20.00%)",
]

fn count_of(subject: Str) -> Text { css(`#products [aria-label$="of ` + subject + `"]`) }

// Each row without its time, and then the total.
fn listed(tab: BrowserTab) -> List<Text> {
  cells = tab.texts(css("dialog tbody tr > :not(:nth-child(7))"))
  cells.chunks(7).map(it => it.join(" | ")) + tab.texts(css("dialog :is(.total, .empty)"))
}

fn heading(tab: BrowserTab) -> Text { tab.texts(css("dialog h2")).join("") }

test "a line's count opens its tallies, by keyboard too, and has just the period's" {
  play(() => {
    tab = hot_kiln().0.open_tab("/")
    tab.focus(count_of("Teapots on North"))
    tab.press("enter")
    expect heading(tab) == "Teapots on North, Feb 8 – Mar 7, 2027"
    expect listed(tab) == norths_teapots
    expect tab.texts(css("dialog td:nth-child(7)")).all(it => it.starts_with("Mar 1, 9:0"))
    tab.press("escape")
    expect tab.count(css("dialog")) == 0 and tab.is_focused(count_of("Teapots on North"))

    tab.click("1 week")
    tab.click("A week earlier")
    tab.click(count_of("Teapots on North"))
    expect heading(tab) == "Teapots on North, Feb 22 – Feb 28, 2027"
    expect listed(tab) == norths_teapots[..2].list() + ["Total: 36 faulty of 100 (36.00%)"]
  })
}

test "the whole workshop's count opens the tallies of lines that are set aside or retired too" {
  play(() => {
    (lea, _, _) = hot_kiln()
    (is_unticked, is_retired) = (each(false, true), each(false, true))
    if is_retired { retire(lea, "South") }
    tab = lea.open_tab("/")
    if is_unticked { tab.click("South") }
    tab.click(count_of("Teapots in the whole workshop"))
    expect heading(tab) == "Teapots in the whole workshop, Feb 8 – Mar 7, 2027"
    expect listed(tab)
      == ["Week 8 | South | 200 | 28 | 14.00% | bo | "]
        + norths_teapots[..3].list()
        + ["Total: 68 faulty of 400 (17.00%)"]
    tab.click("Close")
    expect tab.is_checked("South") == not is_unticked
  })
}

test "leaving a list gives Compare back as it was, even after a reload or from a link" {
  play(() => {
    (lea, _, _) = hot_kiln()
    for line in ["North", "South"] {
      lea.send(saving_call(lea, line, [("Mugs", 1000), ("Teapots", 1000)]))
    }

    var tab = lea.open_tab("/")
    if each(false, true) {
      for choice in ["13 weeks", "A week earlier", "South", "By pieces made"] { tab.click(choice) }
    }

    before = tab.screen()
    tab.click(count_of("Teapots on North"))
    shown = listed(tab)
    arrival = each("press", "reload", "link")
    if arrival == "reload" { tab.reload() }
    if arrival == "link" { tab = lea.open_tab(tab.address()) }
    expect shown.size >= 3 and listed(tab) == shown
    if arrival != "link" and each(false, true) { tab.back() } else { tab.click("Close") }
    expect tab.count(css("dialog")) == 0 and tab.screen() == before
  })
}

test "by pieces made, a list has just the complete weeks, and a cell with no tally opens nothing" {
  play(() => {
    (lea, _, _) = hot_kiln()
    lea.send(saving_call(lea, "North", [("Mugs", 1000), ("Teapots", 1000), ("Vases", 500)]))
    lea.send(saving_call(lea, "South", [("Mugs", 1000), ("Teapots", 1000)]))
    tab = lea.open_tab("/?pieces=made")
    vases = "#products tbody tr:last-child"
    expect tab.has_text(css(vases), "Made but not checked")
      and tab.has_text(css(vases), "Not checked")
    expect tab.count(css("{vases} :is(button, a)")) == 0

    tab.click(count_of("Teapots on North"))
    expect listed(tab) == norths_teapots[..2].list() + ["Total: 36 faulty of 100 examined (36.00%)"]
    set_figure(lea, "North", "Teapots", 1000, week: week_before)
    wait(15s)
    expect listed(tab) == norths_teapots[..3].list() + ["Total: 40 faulty of 200 examined (20.00%)"]
  })
}

test "an open list follows an amendment and a withdrawal, as the table does" {
  play(() => {
    (lea, ann, bo) = hot_kiln()
    tab = lea.open_tab("/")
    tab.click(count_of("Teapots on North"))
    wait(1h)
    times = tab.texts(css("dialog td:nth-child(7)"))
    amend_faulty(bo, tallies_seen_by(bo, week: last_week)[2], 10)
    wait(15s)
    amended = "Week 8 | North | 50 | 10 | 20.00% | bo | kiln ran hot Amended from 30 faulty of 50 Teapots on North"
    expect listed(tab)
      == [amended, norths_teapots[1], norths_teapots[2], "Total: 20 faulty of 200 (10.00%)"]
    expect tab.texts(css("dialog td:nth-child(7)")) == times

    ann.send(Server.tallies.withdraw(Seen.of(tallies_seen_by(ann, week: last_week)[1])))
    wait(15s)
    expect listed(tab) == [amended, norths_teapots[2], "Total: 14 faulty of 150 (9.33%)"]
    tab.click("Close")
    expect tab.texts(count_of("Teapots on North")) == ["9.33% 14 faulty of 150"]
  })
}

test "on a phone, a checker can change nothing from a list, which says when its last tally goes" {
  play(() => {
    (_, ann, bo) = hot_kiln()
    tab = open_blank_tab()
    tab.resize(390, 800)
    tab.add_touch_screen()
    tab.visit("/")
    sign_in_by_form(tab, "ann", "a-password")
    tab.tap(count_of("Mugs on North"))
    expect listed(tab)
      == ["Week 8 | North | 200 | 2 | 1.00% | ann | ", "Total: 2 faulty of 200 (1.00%)"]
    expect tab.texts(css("dialog :is(button, a, input)")) == ["Close"]

    ann.send(Server.tallies.withdraw(Seen.of(tallies_seen_by(ann, week: last_week)[0])))
    wait(15s)
    expect listed(tab) == ["There are no tallies behind this count."]

    // The table itself goes with the period's last tally.
    for (checker, week) in [(ann, last_week), (ann, week_before), (bo, last_week)] {
      for tally in tallies_seen_by(checker, week: week) {
        checker.send(Server.tallies.withdraw(Seen.of(tally)))
      }
    }

    wait(15s)
    expect tab.count(css("#products")) == 0
    expect listed(tab) == ["There are no tallies behind this count."]
  })
}

test "a checker's list has the table's total, and tells nothing more of the others' tallies" {
  play(() => {
    (lea, ann, bo) = hot_kiln()
    amend_faulty(bo, tallies_seen_by(bo, week: last_week)[2], 10)
    add_tally(lea, "North", "Teapots", 100, 1, week: last_week)
    tab = ann.open_tab("/")
    tab.click(count_of("Teapots on North"))
    expect listed(tab) == [
      norths_teapots[1],
      "Week 8 | North | 150 | 11 | 7.33% | Other checkers | ",
      norths_teapots[2],
      "Total: 21 faulty of 300 (7.00%)",
    ]
    expect tab.texts(css("dialog td:nth-child(7)")).map(it => it.is_empty()) == [false, true, false]
    expect tab.has_text(
      css("dialog"),
      "Other checkers' tallies are added up for each week and line.",
    )
  })
}

test "closed weeks' tallies open under a product's new name, which an open list follows" {
  play(() => {
    (lea, _, _) = hot_kiln()
    for week in [last_week, week_before] { lea.send(closing_call(lea, week: week)) }
    (tab, is_open) = (lea.open_tab("/"), each(false, true))
    if is_open { tab.click(count_of("Teapots on North")) }
    rename(lea, "Teapots", "Pots")
    wait(15s)
    if not is_open { tab.click(count_of("Pots on North")) }
    expect heading(tab) == "Pots on North, Feb 8 – Mar 7, 2027" and listed(tab) == norths_teapots
  })
}

test "each of 2,001 tallies can be reached" {
  set_time_limit(5m)
  play(() => {
    (lea, _, bo) = hot_kiln()
    report = report_of(bo, "South", "Mugs", 10, 1)
    for number in 0..2000 {
      bo.send(Server.tallies.add(last_week, Report { ..report, note: "{number}" }))
    }

    tab = lea.open_tab("/")
    tab.click(count_of("Mugs on South"))
    var notes = tab.texts(css("dialog td:last-child"))
    next = css(`dialog [aria-label="Next page"]`)
    while not tab.is_disabled(next) {
      tab.click(next)
      notes += tab.texts(css("dialog td:last-child"))
    }

    expect notes == List.filled_by(2000, at => "{1999 - at}") + [""]
    expect listed(tab)
      == ["Week 8 | South | 200 | 4 | 2.00% | bo | ", "Total: 2,004 faulty of 20,200 (9.92%)"]
  })
}

test "a link to a count that doesn't exist says so, and can be closed" {
  play(() => {
    tab = joined("ann").open_tab("/?product=gone")
    expect heading(tab) == "That isn't one of the workshop's products."
    tab.click("Close")
    expect tab.count(css("dialog")) == 0 and tab.is_visible("Compare lines")
  })
}
