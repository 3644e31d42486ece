// Scenes in which someone searches or filters the tables on Made and Tallies.
import test_tabs { BrowserTab, css, role }
import server/scenarios { TestClient, wait }
import ../share/calendar { last_week, this_week }
import ./account { signed_in }
import ./catalog
import ./figures { saving_call, set_figure }
import ./main { play }
import ./people { invited }
import ./reporting { table_rows }
import ./tallies { add_tally, open_workshop }

with scenarios, test_tabs

// Last week has twelve figures, and this week has `few_rows`.
fn uneven_weeks() -> TestClient {
  lea = open_workshop()
  lea.send(Server.catalog.add(:product, "Bowls"))
  for line in ["East", "North", "South"] {
    lea.send(saving_call(lea, line, [("Bowls", 0), ("Mugs", 2000), ("Teapots", 30), ("Vases", 4)]))
  }

  set_figure(lea, "East", "Mugs", 800, week: this_week)
  set_figure(lea, "North", "Mugs", 900, week: this_week)
  add_tally(lea, "South", "Teapots", 10, 1)
  lea
}

const few_rows: List<Text> = [
  "East | Mugs | 800",
  "North | Mugs | 900",
  "South | Teapots | Missing",
]

// Ticks or unticks a box in one of the toolbar's menus.
fn toggle(tab: BrowserTab, menu: Str, choice: Str) {
  tab.click(css("button[aria-haspopup], button[popovertarget]", showing: menu))
  tab.click(role(:checkbox, choice))
  tab.press("escape")
}

test "a search or a filter stays in view in a week with few figures, and can be cleared" {
  is_search = each(true, false)
  play(() => {
    tab = uneven_weeks().open_tab("/made?week={last_week}")
    if is_search { tab.type("Search", "North") } else { toggle(tab, "Line", "North") }
    tab.click("A week later")
    expect table_rows(tab, 3) == ["North | Mugs | 900"]
    if is_search {
      expect tab.is_visible("Search") and tab.value("Search") == "North"
      tab.type("Search", "")
      expect tab.is_focused("Search")
    } else {
      expect tab.is_visible("Filter by Line (1)")
      tab.click("Reset")
    }

    expect table_rows(tab, 3) == few_rows
  })
}

test "a lead who is made a checker can still see and clear their search" {
  play(() => {
    _ = open_workshop()
    (max, id) = invited("max", :lead)
    add_tally(max, "North", "Mugs", 100, 1)
    add_tally(max, "South", "Mugs", 100, 1)
    tab = max.open_tab("/tallies")
    tab.type("Search", "North")
    signed_in("admin").send(Server.people.set_role(id, :checker))
    wait(15s)
    expect tab.is_visible("Your tallies") and table_rows(tab, 2) == ["Mugs | North"]
    expect tab.is_visible("Search")
    tab.click("Reset")
    expect table_rows(tab, 2) == ["Mugs | South", "Mugs | North"]
  })
}

// ## Generated visits

type Screen = made | tallies
type Choice = search | line | checker | hide_column
type Change = earlier | later | fewer_figures | demotion
type Choices = List<Choice> where it.size <= 2
type Changes = List<Change> where 1 <= it.size <= 3

fn choose(tab: BrowserTab, screen: Screen, choice: Choice) {
  match choice {
    :search => tab.type("Search", "North")
    :line => toggle(tab, "Line", "South")
    :checker => if screen is :tallies { toggle(tab, "Checker", "lea") }
    :hide_column => toggle(tab, "Columns", if screen is :made { "Pieces made" } else { "Faulty" })
  }
}

test "whatever changes under a table, all that's hidden in it can be brought back" (
  screen: Screen,
  choices: Choices,
  changes: Changes,
) {
  set_time_limit(3m)
  play(() => {
    (lea, (max, id)) = (uneven_weeks(), invited("max", :lead))
    for week in [last_week, this_week] {
      for line in ["North", "South"] { add_tally(max, line, "Mugs", 100, 1, week: week) }
    }

    add_tally(lea, "East", "Mugs", 100, 1, week: last_week)
    tab = max.open_tab("/{screen.name}?week={last_week}")
    for choice in choices { choose(tab, screen, choice) }
    for change in changes {
      match change {
        :earlier => tab.click("A week earlier")
        :later => if tab.is_enabled("A week later") { tab.click("A week later") }
        :fewer_figures => lea.send(saving_call(lea, "East", [("Bowls", none), ("Vases", none)]))
        :demotion => signed_in("admin").send(Server.people.set_role(id, :checker))
      }

      wait(15s)
    }

    untouched = max.open_tab(tab.address())
    (headers, cells) = (css("thead th"), css("tbody td"))
    if tab.texts(headers) != untouched.texts(headers) { choose(tab, screen, :hide_column) }
    if tab.texts(cells) != untouched.texts(cells) {
      expect tab.is_visible("Search")
      expect tab.value("Search") != ""
        or tab.count(css(`[aria-label^="Filter by"][aria-label$=")"]`)) > 0
      tab.click("Reset")
    }

    expect tab.texts(cells) == untouched.texts(cells)
  })
}
