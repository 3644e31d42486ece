// Follows the steps under "Trying it" in README.md, so change both together.
import test_tabs { css, open_tab }
import server/scenarios
import ../helpers/accounts { sign_in_by_form }
import ../helpers/tabs { charted, fill_in }
import ../main { play }

with scenarios, test_tabs

test "README.md's example goes from signing in to the verdict that it quotes" {
  play(() => {
    tab = open_tab("/")
    sign_in_by_form(tab, "admin", "a-password")
    tab.click("Workshop")
    for (kind, names) in [("line", ["North", "South"]), ("product", ["Mugs", "Teapots"])] {
      for name in names {
        tab.type("New {kind}", name)
        tab.click("Add {kind}")
      }
    }

    tab.click("Tallies")
    for (line, product, examined, faulty) in [
      ("North", "Mugs", "200", "2"), ("North", "Teapots", "800", "80"),
      ("South", "Mugs", "800", "16"), ("South", "Teapots", "200", "28"),
    ] {
      fill_in(tab, line, product, examined, faulty)
      tab.click("Add tally")
    }

    tab.click("Compare")
    expect tab.texts(css("#verdict")) == [
      "North looks worse than South, but does better with the same mix. That could still be chance. See why",
    ]
    expect charted(tab) == ["North | 8.20% 2nd | 5.50% 1st", "South | 4.40% 1st | 8.00% 2nd"]
    expect tab.texts(css("#reversals h3")) == ["Teapots made North look worse than South"]
  })
}
