// Scenes in which leads and checkers use the Workshop screen.
import calls { Edit }
import test_tabs { css }
import server/scenarios { anonymous }
import ../catalog
import ../helpers/accounts { joined, signed_in }
import ../helpers/workshop { entry_id }
import ../main { play }

with scenarios, test_tabs

test "a lead lists lines and products, which are sorted as people would" {
  play(() => {
    tab = signed_in("admin").open_tab("/workshop")
    expect tab.is_visible("No lines yet.") and tab.is_visible("No products yet.")
    for name in ["Line 10", " Line 2 ", "annex"] {
      tab.type("New line", name)
      tab.click("Add line")
    }

    tab.type("New product", "Mugs")
    tab.click("Add product")
    expect tab.texts(css("#all-lines .name")) == ["annex", "Line 2", "Line 10"]
    expect tab.texts(css("#all-products .name")) == ["Mugs"]
  })
}

test "two lines can't share a name, but a line and a product can" {
  play(() => {
    lead = signed_in("admin")
    lead.send(Server.catalog.add(:line, "Tiles"))
    lead.send(Server.catalog.add(:product, "Tiles"))
    tab = lead.open_tab("/workshop")
    tab.type("New line", " TILES")
    tab.click("Add line")
    expect tab.is_visible("There's already a line called Tiles.")
    expect tab.texts(css("#all-lines .name")) == ["Tiles"]
  })
}

test "a lead renames a line, retires it and restores it" {
  play(() => {
    lead = signed_in("admin")
    lead.send(Server.catalog.add(:line, "north"))
    lead.send(Server.catalog.add(:line, "South"))
    tab = lead.open_tab("/workshop")
    tab.click("Rename north")
    tab.type("Name", "south")
    tab.click("Save")
    expect tab.has_text(css("main"), "There's already a line called South.")
    tab.type("Name", "North")
    tab.click("Save")

    tab.click("Retire North")
    expect tab.texts(css("li.retired .name")) == ["North"]
    tab.click("Restore North")
    expect tab.count(css("li.retired")) == 0
  })
}

test "a checker can read the list but not change it, and a visitor can do neither" {
  play(() => {
    signed_in("admin").send(Server.catalog.add(:line, "North"))
    ann = joined("ann")
    north = entry_id(ann, "North")
    expect ann.open_tab("/workshop").count(css("main button")) == 0
    expect ann.send(Server.catalog.set_retired(north, true)) fails e and e.kind is :forbidden
    expect ann.send(Server.catalog.rename(north, Edit.of("North", "Mine"))) fails e
      and e.kind is :forbidden
    expect ann.send(Server.catalog.add(:line, "South")) fails e
      and e.message == "Only a quality lead can change the products and lines."
    expect anonymous().send(Server.catalog.list()) fails e and e.kind is :signed_out
  })
}
