import test_tabs { css, open_tab }
import server/scenarios { TestClient, anonymous }
import ./account { join_by_form, joined, signed_in }
import ./main { play }

with scenarios

pub fn entry_id(client: TestClient, name: Str) -> Text {
  Catalog { lines, products } = client.send(Server.catalog.list())
  copy ((lines + products).first_where(entry => entry.name == name) else panic("not listed")).id
}

test "a lead lists lines and products, which are sorted as people would" with test_tabs {
  play(() => {
    tab = signed_in("admin").open_tab("/workshop")
    expect tab.is_visible("No lines yet.") and tab.is_visible("No products yet.")
    for name in ["Line 10", " Line 2 ", "annex"] {
      tab.type("New line", name)
      tab.click("Add line")
    }

    tab.type("New product", "Mugs")
    tab.click("Add product")
    expect tab.texts(css("#all-lines .name")) == ["annex", "Line 2", "Line 10"]
    expect tab.texts(css("#all-products .name")) == ["Mugs"]
  })
}

test "two lines can't share a name, but a line and a product can" with test_tabs {
  play(() => {
    lead = signed_in("admin")
    lead.send(Server.catalog.add(:line, "Tiles"))
    lead.send(Server.catalog.add(:product, "Tiles"))
    tab = lead.open_tab("/workshop")
    tab.type("New line", " TILES")
    tab.click("Add line")
    expect tab.is_visible("There's already a line called Tiles.")
    expect tab.texts(css("#all-lines .name")) == ["Tiles"]
  })
}

test "a name that differs from another's only in its spaces is refused" {
  play(() => {
    lead = signed_in("admin")
    lead.send(Server.catalog.add(:line, "Line 1"))
    lead.send(Server.catalog.add(:line, "Line1"))
    twins: List<EntryName> = ["line  1", "line\t1", "line\n1", "line\u{a0}1", "l\u{200b}ine 1"]
    refusal = "There's already a line called Line 1."
    for twin in twins {
      expect lead.send(Server.catalog.add(:line, twin)) fails e and e.message == refusal
      renaming = Server.catalog.rename(entry_id(lead, "Line1"), Edit.of("Line1", twin))
      expect lead.send(renaming) fails e and e.message == refusal
    }

    lead.send(Server.catalog.add(:product, "Line  1"))
    expect lead.send(Server.catalog.list()).products.map(it => it.name) == ["Line 1"]
  })
}

test "a lead renames a line, retires it and restores it" with test_tabs {
  play(() => {
    lead = signed_in("admin")
    lead.send(Server.catalog.add(:line, "north"))
    lead.send(Server.catalog.add(:line, "South"))
    tab = lead.open_tab("/workshop")
    tab.click("Rename north")
    tab.type("Name", "south")
    tab.click("Save")
    expect tab.has_text(css("main"), "There's already a line called South.")
    tab.type("Name", "North")
    tab.click("Save")

    tab.click("Retire North")
    expect tab.texts(css("li.retired .name")) == ["North"]
    tab.click("Restore North")
    expect tab.count(css("li.retired")) == 0
  })
}

test "a checker can read the list but not change it, and a visitor can do neither" with test_tabs {
  play(() => {
    signed_in("admin").send(Server.catalog.add(:line, "North"))
    ann = joined("ann")
    north = entry_id(ann, "North")
    expect ann.open_tab("/workshop").count(css("main button")) == 0
    expect ann.send(Server.catalog.set_retired(north, true)) fails e and e.kind is :forbidden
    expect ann.send(Server.catalog.rename(north, Edit.of("North", "Mine"))) fails e
      and e.kind is :forbidden
    expect ann.send(Server.catalog.add(:line, "South")) fails e
      and e.message == "Only a quality lead can change the products and lines."
    expect anonymous().send(Server.catalog.list()) fails e and e.kind is :signed_out
  })
}

test "signing out clears every tab" with test_tabs {
  play(() => {
    signed_in("admin").send(Server.catalog.add(:line, "North"))
    tab = open_tab("/workshop")
    join_by_form(tab, "ann")
    expect tab.is_visible("North")
    open_tab("/workshop").click("Sign out")
    expect tab.is_visible("Sign in") and not tab.is_visible("North")
  })
}
