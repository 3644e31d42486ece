import calls { Seen }
import server/access_test { Customer }
import server/scenarios { TestClient, anonymous }
import server/two_worlds
import ../share/calendar { this_week }
import ./breakdown
import ./catalog
import ./helpers/accounts { invited, joined, signed_in }
import ./helpers/workshop {
  add_tally, amend_faulty, closing_call, entry_id, open_workshop, report_of, set_figure,
  tallies_seen_by,
}
import ./main { play }
import ./people
import ./tallies

// This fails if a checker can see or change what's another's, or use what's only for leads. It
// finds each export by itself, so what the workshop is meant to share is listed here.
test "each route keeps users apart" with scenarios {
  set_time_limit(5m)
  access_test.run(play, set_up_users, [
    :shared("/_calls/account/join"),
    :shared("/_calls/reset/*"),
    :shared("/_calls/breakdown/list"),
    :shared("/_calls/catalog/list"),
    :shared("/_calls/comparison/overview"),
    :shared("/_calls/figures/of_line"),
    :shared("/_calls/figures/sheet"),
    :shared("/_calls/still_to_check/gaps"),
    :shared("/_calls/weeks/list"),
    :shared("/_calls/weeks/summary"),
  ])
}

// The test above lets a `:shared` route send anything. This one plays a scene twice, changing only
// a secret, and fails if any route then sends an outsider something different.
test "only a lead can tell what someone's email address is" with scenarios {
  set_time_limit(5m)
  two_worlds.run(play, worlds => {
    (lea, bo) = (open_workshop(), joined("bo"))
    _ = worlds.secretly_either(
      owner: lea,
      outsiders: [bo, anonymous()],
      () => lea.post_call(Server.people.invite("Ann", "ann@example.com", :checker)),
      () => lea.post_call(Server.people.invite("Ann", "amy@example.com", :checker)),
    )
    work_as_checker(bo)
  })
}

test "a checker can't tell who reported another's tally, or what its note says" with scenarios {
  set_time_limit(5m)
  two_worlds.run(play, worlds => {
    (lea, ann, bo, cy) = (open_workshop(), joined("ann"), joined("bo"), joined("cy"))
    report = report_of(lea, "North", "Mugs", 100, 30)
    _ = worlds.secretly_either(
      owner: lea,
      outsiders: [bo, anonymous()],
      () => ann.post_call(Server.tallies.add(this_week, Report { ..report, note: "Bo's shift" })),
      () => cy.post_call(Server.tallies.add(this_week, report)),
    )
    work_as_checker(bo)
  })
}

// Makes the calls whose arguments two_worlds can't make up by itself.
fn work_as_checker(checker: TestClient) {
  add_tally(checker, "South", "Mugs", 50, 1)
  amend_faulty(checker, tallies_seen_by(checker)[0], 2)
  _ = checker.send(Server.breakdown.list(none, 4, :examined, entry_id(checker, "Mugs"), none))
  _ = checker.post_call(closing_call(checker))
  checker.send(Server.tallies.withdraw(Seen.of(tallies_seen_by(checker)[0])))
}

// List what a lower role may use after `except`, so that a route that's added later is refused too.
const only_for_admins = """
  /_calls/people/* except /_calls/people/list /_calls/people/invite /_calls/people/withdraw
  /_calls/people/set_disabled
  """

// This is called for each of two users, on one server. If the test can't make an export work, it
// prints a line to add here, and a release waits for that.
fn set_up_users(name: Str) -> Customer {
  (user, signed_out, admin) = (joined(name), joined("old-{name}"), signed_in("admin"))
  expect signed_out.post("/_calls/sign_out", "").status() == 204
  ((clerk, _), (leaver, leaver_id)) =
    (invited("clerk-{name}", :lead), invited("left-{name}", :lead))

  // Everyone sees the list, so a user's name in it would be taken for a leak.
  number = access_test.names.find(name) else panic("the test chooses the names")
  admin.send(Server.catalog.add(:line, "Line {number}"))
  admin.send(Server.catalog.add(:product, "Product {number}"))
  add_tally(user, "Line {number}", "Product {number}", 100, 3)
  for figure in [1000, 2000] {
    set_figure(admin, "Line {number}", "Product {number}", figure)
  }

  Customer {
    people: [user],
    staff: [copy admin, copy clerk],  // They may see every user's data.
    staff_only: [
      "/_calls/people/*",
      "/_calls/catalog/* except /_calls/catalog/list",
      "/_calls/figures/save",
      "/_calls/weeks/close",
    ],
    refused: [(signed_out, "/_calls/account/my_name"), (clerk, only_for_admins)],
    leavers: [(leaver, admin.new_call(Server.people.set_disabled(leaver_id, true)))],
  }
}
