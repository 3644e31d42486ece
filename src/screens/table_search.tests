// Scenes in which someone searches or filters the tables on Made and Tallies.
import test_tabs { BrowserTab, css, role }
import unicode
import server/scenarios { TestClient, wait }
import ../../share/calendar { last_week, this_week }
import ../catalog
import ../helpers/accounts { invited, signed_in }
import ../helpers/tabs { table_rows }
import ../helpers/workshop {
  add_tally, amend_faulty, open_workshop, report_of, saving_call, set_figure, tallies_seen_by,
}
import ../main { play }
import ../people
import ../tallies { Report }

with scenarios, test_tabs

// Last week has twelve figures, and this week has `few_rows`.
fn uneven_weeks() -> TestClient {
  lea = open_workshop()
  lea.send(Server.catalog.add(:product, "Bowls"))
  for line in ["East", "North", "South"] {
    lea.send(saving_call(lea, line, [("Bowls", 0), ("Mugs", 2000), ("Teapots", 30), ("Vases", 4)]))
  }

  set_figure(lea, "East", "Mugs", 800, week: this_week)
  set_figure(lea, "North", "Mugs", 900, week: this_week)
  add_tally(lea, "South", "Teapots", 10, 1)
  lea
}

const few_rows: List<Text> = [
  "East | Mugs | 800",
  "North | Mugs | 900",
  "South | Teapots | Missing",
]

// Ticks or unticks a box in one of the toolbar's menus.
fn toggle(tab: BrowserTab, menu: Str, choice: Str) {
  tab.click(css("button[aria-haspopup], button[popovertarget]", showing: menu))
  tab.click(role(:checkbox, choice))
  tab.press("escape")
}

test "a search or a filter stays in view in a week with few figures, and can be cleared" {
  is_search = each(true, false)
  play(() => {
    tab = uneven_weeks().open_tab("/made?week={last_week}")
    if is_search { tab.type("Search", "North") } else { toggle(tab, "Line", "North") }
    tab.click("A week later")
    expect table_rows(tab, 3) == ["North | Mugs | 900"]
    if is_search {
      expect tab.is_visible("Search") and tab.value("Search") == "North"
      tab.type("Search", "")
      expect tab.is_focused("Search")
    } else {
      expect tab.is_visible("Filter by Line (1)")
      tab.click("Reset")
    }

    expect table_rows(tab, 3) == few_rows
  })
}

test "an eleventh figure brings Made a search, which stays, and Rows per page, which goes with it" {
  play(() => {
    lea = uneven_weeks()
    lea.send(saving_call(lea, "East", [("Bowls", none), ("Vases", none)]))
    tab = lea.open_tab("/made?week={last_week}")
    expect table_rows(tab, 1).size == 10
    expect not tab.is_visible("Search") and not tab.is_visible("Rows per page")

    set_figure(lea, "East", "Vases", 4)
    wait(15s)
    expect tab.is_visible("Search") and tab.is_visible("Rows per page")

    set_figure(lea, "East", "Vases", none)
    wait(15s)
    expect tab.is_visible("Search") and not tab.is_visible("Rows per page")
  })
}

test "a lead who is made a checker can still see and clear their search" {
  play(() => {
    _ = open_workshop()
    (max, id) = invited("max", :lead)
    add_tally(max, "North", "Mugs", 100, 1)
    add_tally(max, "South", "Mugs", 100, 1)
    tab = max.open_tab("/tallies")
    tab.type("Search", "North")
    signed_in("admin").send(Server.people.set_role(id, :checker))
    wait(15s)
    expect tab.is_visible("Your tallies") and table_rows(tab, 2) == ["Mugs | North"]
    expect tab.is_visible("Search")
    tab.click("Reset")
    expect table_rows(tab, 2) == ["Mugs | South", "Mugs | North"]
  })
}

// Line 1's mugs are 5 of 200. Line 2's were 4 of 400, and have been amended to 8.
fn numbered_lines() -> TestClient {
  lea = open_workshop()
  for line in ["Line 1", "Line 2"] { lea.send(Server.catalog.add(:line, line)) }
  add_tally(lea, "Line 1", "Mugs", 200, 5)
  add_tally(lea, "Line 2", "Mugs", 400, 4)
  amend_faulty(lea, tallies_seen_by(lea)[0], 8)
  lea
}

fn found_by(tab: BrowserTab, search: Str) -> List<Text> {
  tab.type("Search", search)
  tab.texts(css("tbody td:nth-child(2)"))
}

test "a search of Tallies goes by what its cells show, even where a tablet leaves some out" {
  width = each(1280, 800)
  play(() => {
    tab = numbered_lines().open_tab("/tallies")
    tab.resize(width, 800)
    for search in ["line 2", "Amended", "  LINE 2 "] {
      expect found_by(tab, search) == ["Line 2"]
      expect tab.is_visible("1 tally: 400 examined, 8 faulty")
    }

    expect found_by(tab, "2.50%") == ["Line 1"]
    for search in ["Mar 1, 9:00 AM", " "] { expect found_by(tab, search) == ["Line 2", "Line 1"] }
    for search in ["2027", "0.025", "Withdraw", "Mugs Line 1", "2 line", "line  2", "Líne"] {
      expect found_by(tab, search) == [] and tab.is_visible("No results")
    }

    tab.click("Clear filters")
    expect tab.value("Search") == "" and tab.is_focused("Search")
    expect tab.is_visible("2 tallies: 600 examined, 13 faulty")
  })
}

test "a search of Made goes by what its cells show, and the filters narrow it further" {
  play(() => {
    lea = uneven_weeks()
    tab = lea.open_tab("/made?week={last_week}")
    expect found_by(tab, "2,000") == ["Mugs", "Mugs", "Mugs"]
    expect found_by(tab, "2000") == [] and found_by(tab, "North Mugs") == []
    expect found_by(tab, "not made") == ["Bowls", "Bowls", "Bowls"]
    toggle(tab, "Line", "South")
    expect table_rows(tab, 3) == ["South | Bowls | Not made"]
    tab.click("A week later")
    expect found_by(tab, "missing") == ["Teapots"]
  })
}

test "a search starts from the first page, and a filter that it leaves no rows for can be unticked" {
  play(() => {
    tab = uneven_weeks().open_tab("/made?week={last_week}")
    tab.type("Rows per page", "10")
    tab.click("Next page")
    expect found_by(tab, "t").size == 10
    toggle(tab, "Line", "South")
    expect found_by(tab, "North") == []
    toggle(tab, "Line", "South")
    expect table_rows(tab, 1) == ["North", "North", "North", "North"]
  })
}

test "a search is left as it's typed, whatever its signs" {
  play(() => {
    tab = numbered_lines().open_tab("/tallies")
    for search in ["line ", " a, b: 5% ", "%2C", "line:Line 1"] {
      tab.type("Search", search)
      expect tab.value("Search") == search
    }
  })
}

test "a checker's search doesn't go by the column of names that they no longer have" {
  play(() => {
    _ = open_workshop()
    (bob, id) = invited("bob", :lead)
    add_tally(bob, "North", "Mugs", 100, 1)
    tab = bob.open_tab("/tallies")
    expect found_by(tab, "bob") == ["North"]
    signed_in("admin").send(Server.people.set_role(id, :checker))
    wait(15s)
    expect tab.is_visible("No results")
  })
}

// ## Generated visits

type Screen = made | tallies
type Choice = search | line | checker | hide_column
type Change = earlier | later | fewer_figures | demotion
type Choices = List<Choice> where it.size <= 2
type Changes = List<Change> where 1 <= it.size <= 3

fn choose(tab: BrowserTab, screen: Screen, choice: Choice) {
  match choice {
    :search => tab.type("Search", "North")
    :line => toggle(tab, "Line", "South")
    :checker => if screen is :tallies { toggle(tab, "Checker", "lea") }
    :hide_column => toggle(tab, "Columns", if screen is :made { "Pieces made" } else { "Faulty" })
  }
}

test "whatever changes under a table, all that's hidden in it can be brought back" (
  screen: Screen,
  choices: Choices,
  changes: Changes,
) {
  set_time_limit(3m)
  play(() => {
    (lea, (max, id)) = (uneven_weeks(), invited("max", :lead))
    for week in [last_week, this_week] {
      for line in ["North", "South"] { add_tally(max, line, "Mugs", 100, 1, week: week) }
    }

    add_tally(lea, "East", "Mugs", 100, 1, week: last_week)
    tab = max.open_tab("/{screen.name}?week={last_week}")
    for choice in choices { choose(tab, screen, choice) }
    for change in changes {
      match change {
        :earlier => tab.click("A week earlier")
        :later => if tab.is_enabled("A week later") { tab.click("A week later") }
        :fewer_figures => lea.send(saving_call(lea, "East", [("Bowls", none), ("Vases", none)]))
        :demotion => signed_in("admin").send(Server.people.set_role(id, :checker))
      }

      if change is :fewer_figures | :demotion { wait(15s) }
    }

    untouched = max.open_tab(tab.address())
    (headers, cells) = (css("thead th"), css("tbody td"))
    if tab.texts(headers) != untouched.texts(headers) { choose(tab, screen, :hide_column) }
    if tab.texts(cells) != untouched.texts(cells) {
      expect tab.is_visible("Search")
      expect tab.value("Search") != ""
        or tab.count(css(`[aria-label^="Filter by"][aria-label$=")"]`)) > 0
      tab.click("Reset")
    }

    expect tab.texts(cells) == untouched.texts(cells)
  })
}

// A search is cut from the text of a row, so that it may be part of a cell, or span two.
type Small = Int where 0 <= it <= 120
data Cut { row: Small, start: Small, size: Small, is_upper: Bool }

// The text of each row's cells, without the last on Tallies, which has the buttons.
fn shown_cells(tab: BrowserTab, screen: Screen) -> List<List<Text>> {
  width = if screen is :made { 3 } else { 8 }
  tab.texts(css("tbody tr > :nth-child(-n+{width}):not([colspan])"))
    .chunks(width)
    .map(cells => cells.map(cell => unicode.words(cell).join(" ")))
}

test "a search keeps just the rows that show all of it in one cell" (
  screen: Screen,
  cuts: [Cut; 4],
) {
  set_time_limit(3m)
  play(() => {
    lea = uneven_weeks()
    for (line, examined, note) in [("North", 1200, "Kiln  2 was HOT"), ("East", 50_000, "Émail")] {
      lea.send(Server.tallies.add(last_week, Report {
        ..report_of(lea, line, "Mugs", examined, 1),
        note,
      }))
    }

    amend_faulty(lea, tallies_seen_by(lea, week: last_week)[1], 12)
    add_tally(lea, "South", "Vases", 20, 0, week: last_week)
    tab = lea.open_tab("/{screen.name}?week={last_week}")
    rows = shown_cells(tab, screen)
    for cut in cuts {
      chars = rows[cut.row % rows.size].join(" ").chars.list()
      start = cut.start % chars.size
      part = chars[start..min(start + 1 + cut.size % 12, chars.size)].map(it => "{it}").join("")
      tab.type("Search", if cut.is_upper { unicode.upper(part) } else { part })
      wanted = unicode.lower(part.trim())
      expect shown_cells(tab, screen)
        == rows.filter(cells => cells.any(cell => unicode.lower(cell).contains(wanted)))
    }
  })
}
