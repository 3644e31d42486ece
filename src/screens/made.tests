// Scenes in which leads and checkers use the Made screen.
import test_tabs { BrowserTab, css }
import server/scenarios { TestClient, wait }
import ../../share/calendar { last_week }
import ../catalog
import ../helpers/accounts { invited, joined }
import ../helpers/samples { norths_figures, sampled_workshop }
import ../helpers/tabs { table_rows }
import ../helpers/workshop {
  add_tally, closing_call, figures_of, open_workshop, retire, set_figure,
}
import ../main { play }

with scenarios, test_tabs

fn open_norths_form(lead: TestClient) -> BrowserTab {
  tab = lead.open_tab("/made?week={last_week}")
  tab.click("Enter figures for North")
  tab
}

test "a lead enters, changes and clears a line's figures in one go, and a checker only sees them" {
  play(() => {
    (lea, ann) = (sampled_workshop(), joined("ann"))
    tab = open_norths_form(lea)
    expect ["Mugs", "Teapots", "Vases"].map(it => tab.value(it)) == ["2000", "8000", ""]
    tab.type("Mugs", "2500")
    tab.type("Teapots", "")
    tab.type("Vases", "0")
    tab.click("Save")
    rows: List<Text> = [
      "North | Mugs | 2,500",
      "North | Teapots | Missing",
      "North | Vases | Not made",
      "South | Mugs | 24,000",
      "South | Teapots | 6,000",
    ]
    expect table_rows(tab, 3) == rows and tab.count(css("dialog form")) == 0

    anns = ann.open_tab("/made")
    expect anns.is_visible("No figures in this week.")
    anns.click("A week earlier")
    expect table_rows(anns, 3) == rows and anns.count(css("#open-lines")) == 0
  })
}

test "one impossible figure is explained, and none is saved" {
  typed = each("-1", "1.5", "100000001", "many")
  play(() => {
    lea = sampled_workshop()
    tab = open_norths_form(lea)
    tab.type("Mugs", "3000")
    tab.type("Teapots", typed)
    tab.click("Save")
    expect tab.count(css(".field-error")) == 1 and tab.value("Mugs") == "3000"
    expect figures_of(lea, "North") == norths_figures
  })
}

test "a lead who is overtaken is refused, until they've seen the other figure and kept their own" {
  delay = each(0s, 15s)  // The page may have heard of the other save before the press, or not.
  play(() => {
    (lea, (max, _)) = (sampled_workshop(), invited("max", :lead))
    tab = open_norths_form(max)
    tab.type("Mugs", "300")
    set_figure(lea, "North", "Mugs", 2500)
    wait(delay)
    tab.type("Mugs", "3000")
    for _ in 0..2 {
      tab.click("Save")
      expect tab.has_text(css("dialog"), "Someone else has just changed the figure for Mugs")
      expect figures_of(lea, "North") == ["Mugs 2500", "Teapots 8000"]
      wait(15s)
    }

    expect tab.is_visible("Someone else has changed this to 2,500.")
    tab.click("Keep mine for Mugs")
    tab.click("Save")
    expect figures_of(lea, "North") == ["Mugs 3000", "Teapots 8000"]
  })
}

test "a lead whose figure is cleared while they type is refused, until they keep their own" {
  play(() => {
    (lea, (max, _)) = (sampled_workshop(), invited("max", :lead))
    tab = open_norths_form(max)
    tab.type("Mugs", "3000")
    set_figure(lea, "North", "Mugs", none)
    wait(15s)
    expect tab.is_visible("Someone else has cleared this.")
    tab.click("Save")
    expect tab.has_text(css("dialog"), "Someone else has just changed the figure for Mugs")
    expect figures_of(lea, "North") == ["Teapots 8000"]

    tab.click("Keep mine for Mugs")
    tab.click("Save")
    expect figures_of(lea, "North") == ["Mugs 3000", "Teapots 8000"]
  })
}

test "two leads who change different figures of a line are both saved" {
  delay = each(0s, 15s)
  play(() => {
    (lea, (max, _)) = (sampled_workshop(), invited("max", :lead))
    tab = open_norths_form(max)
    tab.type("Teapots", "9000")
    set_figure(lea, "North", "Mugs", 2500)
    set_figure(lea, "North", "Vases", 7)
    lea.send(Server.catalog.add(:product, "Bowls"))  // This moves each field down.
    wait(delay)
    tab.click("Save")
    expect figures_of(lea, "North") == ["Mugs 2500", "Teapots 9000", "Vases 7"]
  })
}

test "a save of figures goes through once, whatever the network does" {
  play(() => {
    lea = sampled_workshop()
    tab = open_norths_form(lea)
    tab.type("Mugs", "3000")
    tab.set_network(each(:lost_request(1), :lost_reply(1), :repeat(5s)))
    tab.click("Save")
    wait(45s)
    expect figures_of(lea, "North") == ["Mugs 3000", "Teapots 8000"]
    expect tab.count(css("dialog form")) == 0
  })
}

test "a lead is told if a product was retired, or the week closed, while they typed" {
  play(() => {
    lea = sampled_workshop()
    tab = open_norths_form(lea)
    tab.type("Mugs", "3000")
    tab.type("Vases", "10")
    retire(lea, "Vases")
    wait(15s)
    tab.click("Save")
    expect tab.is_visible("Vases has been retired.")

    tab.type("Vases", "")
    lea.send(closing_call(lea, week: last_week))
    wait(15s)
    tab.click("Save")
    expect tab.is_visible("Week 8 is closed, so its figures are final.")
    tab.click("Cancel")
    expect tab.has_text(css(".alert"), "This week's figures are final.")
    expect tab.count(css("#open-lines")) == 0 and figures_of(lea, "North") == norths_figures
  })
}

test "what's retired is offered only where it has a figure or a tally" {
  play(() => {
    lea = open_workshop()
    add_tally(lea, "North", "Teapots", 10, 1, week: last_week)
    set_figure(lea, "North", "Vases", 40)
    for name in ["East", "North", "Mugs"] { retire(lea, name) }
    tab = open_norths_form(lea)
    expect tab.texts(css("#open-lines button")) == ["North", "South"]
    expect tab.texts(css("dialog label")) == ["Teapots Missing", "Vases"]
    tab.click("Cancel")
    tab.click("Enter figures for South")
    expect tab.texts(css("dialog label")) == ["Teapots", "Vases"]
  })
}
