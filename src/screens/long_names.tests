// This measures each screen, so it runs in Chromium.
import test_tabs { css }
import server/scenarios
import ../../share/calendar { last_week, this_week }
import ../catalog { EntryName }
import ../helpers/samples { busy_workshop }
import ../helpers/workshop { add_tally, rename, report_of, saving_call }
import ../main { play }
import ../tallies { Report }

with scenarios, test_tabs

const names: List<EntryName> = ["East", "North", "South", "Mugs", "Teapots", "Vases"]

const most = 100_000_000

// A table isn't among these, since it may scroll.
const text_holders = "html, main :is(p, small, h3, dl, dt, li, figure, .picker)"

test "with the longest names, no screen has text that's cut off or spills out" {
  set_time_limit(3m)
  play(() => {
    lea = busy_workshop()
    for line in names[..3] {
      lea.send(
        saving_call(lea, line, [("Mugs", 0), ("Teapots", most), ("Vases", most)], week: this_week)
      )
    }

    add_tally(lea, "North", "Mugs", 10, 1, week: last_week)
    wordy = Report { ..report_of(lea, "North", "Teapots", 10, 1), note: "o".repeat(200) }
    lea.send(Server.tallies.add(this_week, wordy))
    for name in names {
      rename(lea, name, EntryName.of(name.pad_end(40, fill: 'o')) else never)
    }

    tab = lea.open_tab("/")
    var misfits = List<Text>()
    for address in ["/", "/?pieces=made", "/tallies", "/made", "/weeks", "/workshop", "/people"] {
      tab.visit(address)
      for width in [360, 800, 1100] {
        tab.resize(width, 800)
        if tab.overflows_horizontally(css(text_holders)) { misfits.push("{address} at {width}") }
      }
    }

    tab.visit("/")
    tab.click(css(`#products [aria-label*="of Teapots"][aria-label*="on North"]`))
    for width in [360, 800, 1100] {
      tab.resize(width, 800)
      if tab.overflows_horizontally(css("dialog, dialog :is(h2, p)")) {
        misfits.push("a count's tallies at {width}")
      }
    }

    tab.visit("/made")
    tab.resize(360, 800)
    tab.click(css("#open-lines button:first-child"))
    expect not tab.overflows_horizontally(css("dialog, dialog :is(h2, label)"))
    expect misfits == []
  })
}
