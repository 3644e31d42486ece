// Scenes in which the week turns while a screen is open.
import calls { Seen }
import test_tabs { BrowserTab, becomes_true, css, role }
import server/scenarios { TestClient, move_clock, wait }
import ../../share/calendar { Week, last_week, next_week, this_week }
import ../helpers/accounts { joined, signed_in }
import ../helpers/tabs { amend_by_form, amended_faulty, fill_in, table_rows }
import ../helpers/workshop {
  add_tally, amend_faulty, closed_refusal, closing_call, figures_of, open_workshop, tallies_seen_by,
}
import ../main { play }
import ../tallies { Report }

with scenarios, test_tabs

// A scene starts on the Monday of Week 9, just after 09:00.
const time_to_week_10 = 24h * 7 - 9h

// Moves the clock to this long before the week turns, and returns the lead, signed in afresh.
fn skip_to_sunday_night(time_left: Duration = 1m) -> TestClient {
  move_clock(time_to_week_10 - time_left)
  signed_in("lea")
}

// Returns a lead and a checker, at 23:59 on the Sunday of Week 9.
fn sunday_night() -> (TestClient, TestClient) {
  _ = open_workshop()
  (skip_to_sunday_night(), joined("ann"))
}

// ## The screen's week

test "a screen that's left open on Sunday night moves on to the new week" {
  play(() => {
    _ = open_workshop()
    tab = skip_to_sunday_night(time_left: 30m).open_tab("/tallies")
    wait(28m)
    expect tab.is_visible("Week 9 tallies")
    wait(4m)
    expect tab.is_visible("Week 10 tallies")
  })
}

test "a screen that has been to last week and back still moves on at midnight" {
  play(() => {
    _ = open_workshop()
    tab = skip_to_sunday_night(time_left: 2m).open_tab("/tallies")
    tab.click("A week earlier")
    tab.click("A week later")
    wait(4m)
    fill_in(tab, "North", "Mugs", "10", "1")
    tab.click("Add tally")
    expect tab.is_visible("Your tally is in Week 10.")
  })
}

// The Weeks screen has a link to each screen for each week.
table Screen | address: Str | link_to_latest: Str | link_to_earlier: Str {
  tallies    | "/tallies"   | "Week 9"            | "Week 8"
  compare    | "/?weeks=1"  | "9.00%"             | "8.00%"
}

type Move = earlier | later | back | link_to_latest | link_to_earlier | reload
type Moves = List<Move> where it.size <= 5

// Returns how many weeks ago the screen should then be.
fn make_move(tab: BrowserTab, screen: Screen, move: Move, weeks_ago: Int) -> Int {
  match move {
    :earlier => tab.click("A week earlier")
    :later => if weeks_ago > 0 { tab.click("A week later") }
    :back => if weeks_ago > 0 { tab.click("Back to this week") }
    :link_to_latest => follow_link(tab, screen.link_to_latest)
    :link_to_earlier => follow_link(tab, screen.link_to_earlier)
    :reload => tab.reload()
  }

  match move {
    :earlier => weeks_ago + 1
    :later => max(weeks_ago - 1, 0)
    :back | :link_to_latest => 0
    :link_to_earlier => 1
    :reload => weeks_ago
  }
}

fn follow_link(tab: BrowserTab, link: Str) {
  tab.click("Weeks")
  tab.click(link)
}

const mondays: [Str] = ["Mar 1", "Feb 22", "Feb 15", "Feb 8", "Feb 1", "Jan 25"]

fn shown_monday(tab: BrowserTab) -> Text { Text(tab.texts(css("hgroup p"))[0].cut_text(" – ").0) }

test "however a screen came to a week, it moves on with the calendar just if that's the current one" (
  screen: Screen,
  moves: Moves,
) {
  set_time_limit(3m)
  play(() => {
    lea = open_workshop()
    add_tally(lea, "North", "Mugs", 100, 9)
    add_tally(lea, "North", "Mugs", 100, 8, week: last_week)
    tab = skip_to_sunday_night().open_tab(screen.address)
    var weeks_ago = 0
    for move in moves { weeks_ago = make_move(tab, screen, move, weeks_ago) }

    expect shown_monday(tab) == mondays[weeks_ago]
    wait(90s)
    expect shown_monday(tab) == if weeks_ago == 0 { "Mar 8" } else { mondays[weeks_ago] }
  })
}

// ## A tally that's being typed

fn saved_in(lead: TestClient, week: Week) -> List<Text> {
  tallies_seen_by(lead, week: week)
    .map(it => "{it.report.faulty} of {it.report.examined} {it.report.note}".trim())
}

fn begin_tally(checker: TestClient) -> BrowserTab {
  tab = checker.open_tab("/tallies")
  fill_in(tab, "North", "Teapots", "200", "7")
  tab.type("Note (optional)", "night shift")
  tab
}

const fields: List<Text> = ["Pieces examined", "Faulty pieces", "Note (optional)"]

fn expect_form(tab: BrowserTab, week: Str, typed: List<Text>) {
  expect fields.map(it => tab.value(it)) == typed
  expect tab.texts(css("form.card h2")) == ["Report a tally for {week}"]
}

test "a tally that's begun on Sunday night stays, and goes in that week" {
  play(() => {
    (lea, ann) = sunday_night()
    tab = begin_tally(ann)
    wait(6m)
    expect_form(tab, "Week 9", ["200", "7", "night shift"])
    tab.click("Add tally")
    expect tab.is_visible("Your tally is in Week 9.")
    expect saved_in(lea, this_week) == ["7 of 200 night shift"] and saved_in(lea, next_week) == []
    expect tab.is_visible("Week 10 tallies")
    expect_form(tab, "Week 10", ["", "", ""])

    tab.click("A week earlier")
    expect tab.is_visible("Amend Teapots on North")
  })
}

test "if Sunday night's week is closed before its tally is sent, neither week gets the tally" {
  play(() => {
    (lea, ann) = sunday_night()
    tab = begin_tally(ann)
    wait(4m)
    lea.send(closing_call(lea))
    wait(2m)
    expect_form(tab, "Week 9", ["200", "7", "night shift"])
    expect tab.has_text(css("form.card"), "Week 9 is closed")
    tab.click("Add tally")
    expect tab.is_visible(closed_refusal)
    expect saved_in(lea, this_week) == [] and saved_in(lea, next_week) == []
  })
}

test "Still to check moves on to the new week, beside a tally that's held over from Sunday night" {
  play(() => {
    ann = sunday_night().1
    add_tally(ann, "North", "Mugs", 100, 1)
    tab = begin_tally(ann)
    expect not tab.is_visible("Check Mugs on North")
    wait(6m)
    expect tab.is_visible("Check Mugs on North")
  })
}

test "a tally that's begun on Sunday night stays, even if the browser can store nothing" {
  play(() => {
    tab = sunday_night().1.open_tab("/tallies")
    tab.set_storage_full(true)
    tab.type("Pieces examined", "200")
    wait(6m)
    expect_form(tab, "Week 9", ["200", "", ""])
  })
}

test "a tally from Sunday night is kept while the checker looks at its week, and comes back" {
  play(() => {
    tab = begin_tally(sunday_night().1)
    wait(6m)
    for button in ["A week earlier", "A week later", "Tallies"] {
      tab.click(button)
      expect_form(tab, "Week 9", ["200", "7", "night shift"])
    }
  })
}

test "a reload or Back brings a typed tally back in its own week, on either side of midnight" {
  (before, away) = each((0s, 0s), (0s, 6m), (6m, 0s))
  is_reloaded = each(true, false)
  play(() => {
    tab = begin_tally(sunday_night().1)
    wait(before)
    if is_reloaded {
      wait(away)
      tab.reload()
    } else {
      tab.click("Made")
      wait(away)
      tab.back()
    }

    expect_form(tab, "Week 9", ["200", "7", "night shift"])
  })
}

test "if Sunday night's typing doesn't come back with the page, the form is the new week's" {
  play(() => {
    tab = begin_tally(sunday_night().1)
    tab.visit("/made")
    move_clock(25h)
    tab.visit("/tallies")
    wait(2s)
    expect_form(tab, "Week 10", ["", "", ""])
  })
}

test "a tally that's on its way at midnight is saved once, in its own week" {
  play(() => {
    (lea, ann) = sunday_night()
    tab = begin_tally(ann)
    wait(50s)
    tab.set_network(:offline)
    tab.click("Add tally")
    wait(15s)
    tab.set_network(:ok)
    expect becomes_true(30s, () => tab.is_visible("Your tally is in Week 9."))
    expect saved_in(lea, this_week) == ["7 of 200 night shift"] and saved_in(lea, next_week) == []
    expect_form(tab, "Week 10", ["", "", ""])
  })
}

test "a late tally for last week that's typed on Sunday night stays, and goes in last week" {
  play(() => {
    (lea, ann) = sunday_night()
    tab = ann.open_tab("/tallies")
    tab.click("A week earlier")
    fill_in(tab, "North", "Teapots", "200", "7")
    wait(6m)
    expect_form(tab, "Week 8", ["200", "7", ""])
    tab.click("Add tally")
    expect table_rows(tab, 4) == ["Teapots | North | 200 | 7"]
    expect [last_week, this_week, next_week].map(week => saved_in(lea, week).join(""))
      == ["7 of 200", "", ""]
  })
}

test "Still to check fills in a tally that's held over, which keeps its week" {
  play(() => {
    (lea, ann) = sunday_night()
    tab = begin_tally(ann)
    wait(6m)
    tab.click("Check Vases on South")
    expect tab.has_text(css("form.card"), "This tally was begun in Week 9, and goes in that week.")
    tab.click("Add tally")
    expect lea.send(Server.tallies.sheet(this_week)).tallies.map(it => "{it.line} {it.product}")
      == ["South Vases"]
    expect ["Line", "Product"].map(it => tab.value(role(:field, it))) == ["", ""]
  })
}

// ## Amending and withdrawing

test "an open amendment stays until it's saved or cancelled, and doesn't open again unasked" {
  (button, saved) = each(("Save", "8 of 100"), ("Cancel", "1 of 100"))
  play(() => {
    (lea, ann) = sunday_night()
    add_tally(ann, "North", "Mugs", 100, 1)
    tab = ann.open_tab("/tallies")
    tab.click("Amend Mugs on North")
    tab.type(amended_faulty, "8")
    wait(6m)
    expect tab.count(css("dialog form")) == 1 and tab.value(amended_faulty) == "8"
    expect tab.texts(css("dialog h2")) == ["Amend your tally for Week 9"]
    tab.click(button)
    expect saved_in(lea, this_week) == [saved] and saved_in(lea, next_week) == []
    expect tab.is_visible("Week 10 tallies") and tab.count(css("dialog form")) == 0
    tab.click("A week earlier")
    expect tab.count(css("dialog form")) == 0
  })
}

test "an open amendment isn't saved if its week is closed after midnight" {
  play(() => {
    (lea, ann) = sunday_night()
    add_tally(ann, "North", "Mugs", 100, 1)
    tab = ann.open_tab("/tallies")
    tab.click("Amend Mugs on North")
    wait(4m)
    lea.send(closing_call(lea))
    wait(2m)
    amend_by_form(tab, "8")
    expect tab.is_visible(closed_refusal)
    expect saved_in(lea, this_week) == ["1 of 100"] and saved_in(lea, next_week) == []
  })
}

test "an open amendment follows what the checker does to that tally elsewhere, after midnight too" {
  play(() => {
    (_, ann) = sunday_night()
    add_tally(ann, "North", "Mugs", 100, 1)
    tab = ann.open_tab("/tallies")
    tab.click("Amend Mugs on North")
    wait(6m)
    amend_faulty(ann, tallies_seen_by(ann)[0], 3)
    wait(15s)
    expect tab.value(amended_faulty) == "3"
    ann.send(Server.tallies.withdraw(Seen.of(tallies_seen_by(ann)[0])))
    wait(15s)
    amend_by_form(tab, "8")
    expect tab.is_visible("That tally has been withdrawn.")
  })
}

test "a question about withdrawing is dropped at midnight, with a notice, and the tally stays" {
  play(() => {
    (lea, ann) = sunday_night()
    add_tally(ann, "North", "Mugs", 100, 1)
    tab = ann.open_tab("/tallies")
    tab.click("Withdraw Mugs on North")
    question = "Withdraw your tally of Mugs on North?"
    expect tab.has_text(css("dialog"), question)
    expect becomes_true(90s, () => tab.is_visible("Week 10 tallies"))
    expect tab.count(css("dialog .danger")) == 0
    expect tab.is_visible("This page changed before you could answer “{question}”")
    expect saved_in(lea, this_week) == ["1 of 100"]
  })
}

// ## Figures that are being typed

test "figures that are begun on Sunday night go in that week" {
  play(() => {
    _ = open_workshop()
    lea = skip_to_sunday_night(time_left: 2m)
    tab = lea.open_tab("/made")
    tab.click("Enter figures for North")
    tab.type("Mugs", "3000")
    wait(4m)
    tab.click("Save")
    expect tab.is_visible("Pieces made in Week 10")
    expect figures_of(lea, "North", week: this_week) == ["Mugs 3000"]
    expect figures_of(lea, "North", week: next_week) == []
  })
}

// ## Generated nights

type Part = examined | faulty | note
type Step = fill(Part) | empty(Part) | send | close_old_week | close_new_week
type Steps = List<Step> where it.size <= 4

const entries: List<Text> = ["200", "7", "night shift"]

// A plain model. Weeks go by number, and `begun` only counts while something is typed.
data Night {
  current: Int = 9,
  begun: Int = 9,
  typed: List<Text> = ["", "", ""],
  closed: List<Int> = [],
  saved: List<Int> = [],
}

fn Night.form_week(self) -> Int {
  if @typed == ["", "", ""] { @current } else { @begun }
}

fn Night.has_form(self) -> Bool { @form_week() != @current or not @closed.has(@current) }

fn Night.close(edit self, lead: TestClient, number: Int, week: Week) {
  if number > @current or @closed.has(number) { return }
  lead.send(closing_call(lead, week: week))
  wait(11s)
  if number == @form_week() == @current { @typed = ["", "", ""] }
  @closed.push(number)
}

fn Night.enter(edit self, tab: BrowserTab, part: Part, text: Str) {
  if not @has_form() { return }
  tab.type(fields[Int(part)], text)
  @begun = @form_week()
  @typed[Int(part)] = text
}

fn Night.send(edit self, tab: BrowserTab) {
  if not @has_form() { return }
  tab.type(role(:field, "Line"), "North")
  tab.type(role(:field, "Product"), "Mugs")
  tab.click("Add tally")
  if @typed[..2].has("") or @closed.has(@form_week()) { return }
  @saved.push(@form_week())
  @typed = ["", "", ""]
}

fn Night.play_out(edit self, steps: [Step], tab: BrowserTab, lead: TestClient) {
  @expect_shown(tab, lead)
  for step in steps {
    match step {
      :fill(part) => @enter(tab, part, entries[Int(part)])
      :empty(part) => @enter(tab, part, "")
      :send => @send(tab)
      :close_old_week => @close(lead, 9, this_week)
      :close_new_week => @close(lead, 10, next_week)
    }

    @expect_shown(tab, lead)
  }
}

fn Night.expect_shown(self, tab: BrowserTab, lead: TestClient) {
  expect tab.is_visible("Week {@current} tallies")
  expect (tab.count(css("form.card")) == 1) == @has_form()
  if @has_form() { expect_form(tab, "Week {@form_week()}", @typed) }
  expect saved_in(lead, this_week).size == @saved.count(it => it == 9)
  expect saved_in(lead, next_week).size == @saved.count(it => it == 10)
}

test "whatever is typed around midnight stays, and is only saved in the week that its form names" (
  has_counts: Bool,
  before: Steps,
  after: Steps,
) {
  set_time_limit(3m)
  play(() => {
    (lea, ann) = sunday_night()
    tab = ann.open_tab("/tallies")
    var night = Night {}
    if has_counts { night.play_out([:fill(:examined), :fill(:faulty)], tab, lea) }
    night.play_out(before, tab, lea)
    wait(90s)
    night.current = 10
    night.play_out(after, tab, lea)
  })
}
