import test_tabs { css, open_tab }
import server/scenarios { anonymous }
import ./account { join_by_form, joined, signed_in }
import ./main { play }

with scenarios

test "a lead lists lines and products, which are sorted as people would" with test_tabs {
  play(() => {
    tab = signed_in("admin").open_tab("/workshop")
    expect tab.is_visible("No lines yet.") and tab.is_visible("No products yet.")
    for name in ["Line 10", " Line 2 ", "annex"] {
      tab.type("New line", name)
      tab.click("Add line")
    }

    tab.type("New product", "Mugs")
    tab.click("Add product")
    expect tab.texts(css("#all-lines .name")) == ["annex", "Line 2", "Line 10"]
    expect tab.texts(css("#all-products .name")) == ["Mugs"]
  })
}

test "two lines can't share a name, but a line and a product can" with test_tabs {
  play(() => {
    lead = signed_in("admin")
    lead.send(Server.catalog.add(:line, "Tiles"))
    lead.send(Server.catalog.add(:product, "Tiles"))
    tab = lead.open_tab("/workshop")
    tab.type("New line", " TILES")
    tab.click("Add line")
    expect tab.is_visible("There's already a line called Tiles.")
    expect tab.texts(css("#all-lines .name")) == ["Tiles"]
  })
}

test "a checker can read the list but not add to it, and a visitor can do neither" with test_tabs {
  play(() => {
    ann = joined("ann")
    expect not ann.open_tab("/workshop").is_visible("Add line")
    expect ann.send(Server.catalog.add(:line, "North")) fails e
      and e.message == "Only a quality lead can change the products and lines."
    expect anonymous().send(Server.catalog.list()) fails e and e.kind is :signed_out
  })
}

test "signing out clears every tab" with test_tabs {
  play(() => {
    signed_in("admin").send(Server.catalog.add(:line, "North"))
    tab = open_tab("/workshop")
    join_by_form(tab, "ann")
    expect tab.is_visible("North")
    open_tab("/workshop").click("Sign out")
    expect tab.is_visible("Sign in") and not tab.is_visible("North")
  })
}
