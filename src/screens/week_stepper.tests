// Scenes in which someone moves from week to week, and then the week turns.
import test_tabs { BrowserTab, css }
import server/scenarios { move_clock, wait }
import ../../share/calendar { last_week }
import ../helpers/accounts { signed_in }
import ../helpers/workshop { add_tally, open_workshop }
import ../main { play }

with scenarios, test_tabs

// The Weeks screen has a link to each screen for each week.
table Screen | address: Str | link_to_latest: Str | link_to_earlier: Str {
  tallies    | "/tallies"   | "Week 9"            | "Week 8"
  compare    | "/?weeks=1"  | "9.00%"             | "8.00%"
}

type Move = earlier | later | back | link_to_latest | link_to_earlier | reload
type Moves = List<Move> where it.size <= 5

// Returns how many weeks ago the screen should then be.
fn make_move(tab: BrowserTab, screen: Screen, move: Move, weeks_ago: Int) -> Int {
  match move {
    :earlier => tab.click("A week earlier")
    :later => if weeks_ago > 0 { tab.click("A week later") }
    :back => if weeks_ago > 0 { tab.click("Back to this week") }
    :link_to_latest => follow_link(tab, screen.link_to_latest)
    :link_to_earlier => follow_link(tab, screen.link_to_earlier)
    :reload => tab.reload()
  }

  match move {
    :earlier => weeks_ago + 1
    :later => max(weeks_ago - 1, 0)
    :back | :link_to_latest => 0
    :link_to_earlier => 1
    :reload => weeks_ago
  }
}

fn follow_link(tab: BrowserTab, link: Str) {
  tab.click("Weeks")
  tab.click(link)
}

const mondays: [Str] = ["Mar 1", "Feb 22", "Feb 15", "Feb 8", "Feb 1", "Jan 25"]

fn shown_monday(tab: BrowserTab) -> Text { Text(tab.texts(css("hgroup p"))[0].cut_text(" – ").0) }

test "however a screen came to a week, it moves on with the calendar just if that's the current one" (
  screen: Screen,
  moves: Moves,
) {
  set_time_limit(3m)
  play(() => {
    lea = open_workshop()
    add_tally(lea, "North", "Mugs", 100, 9)
    add_tally(lea, "North", "Mugs", 100, 8, week: last_week)
    move_clock(158h + 59m)  // to a minute before Monday
    tab = signed_in("lea").open_tab(screen.address)
    var weeks_ago = 0
    for move in moves { weeks_ago = make_move(tab, screen, move, weeks_ago) }

    expect shown_monday(tab) == mondays[weeks_ago]
    wait(90s)
    expect shown_monday(tab) == if weeks_ago == 0 { "Mar 8" } else { mondays[weeks_ago] }
  })
}
