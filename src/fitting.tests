// This measures each screen, so it runs in Chromium.
import calls { Edit }
import test_tabs { css }
import server/scenarios
import ./catalog { EntryName, entry_id }
import ./comparison { busy_workshop }
import ./main { play }

with scenarios, test_tabs

const names: List<EntryName> = ["East", "North", "South", "Mugs", "Teapots", "Vases"]

// A table isn't among these, since it may scroll.
const text_holders = "html, main :is(p, small, h3, dl, dt, li, figure, .picker)"

test "with the longest names, no screen has text that's cut off or spills out" {
  set_time_limit(3m)
  play(() => {
    lea = busy_workshop()
    for name in names {
      longest = EntryName.of(name.pad_end(40, fill: 'o')) else never
      _ = lea.send(Server.catalog.rename(entry_id(lea, name), Edit.of(name, longest)))
    }

    tab = lea.open_tab("/")
    var misfits = List<Text>()
    for address in ["/", "/tallies", "/made", "/weeks", "/workshop", "/people"] {
      tab.visit(address)
      for width in [360, 800, 1100] {
        tab.resize(width, 800)
        if tab.overflows_horizontally(css(text_holders)) { misfits.push("{address} at {width}") }
      }
    }

    expect misfits == []
  })
}
