// A lead closes a week while checkers add, amend and withdraw its tallies. Either the closing comes
// first and they're all refused, or it's refused and they're all saved.
import calls { Edit, Seen }
import tasks
import server/scenarios { Call, TestClient, power_loss, set_disk_fault, start, wait }
import ../share/calendar { this_week }
import ./helpers/accounts { joined, signed_in }
import ./helpers/workshop {
  add_tally, closing_call, figures_of, open_workshop, report_of, saving_call, tallies_seen_by,
}
import ./main { play }
import ./tallies { Report }
import ./weeks

with scenarios

type Move = close | add | amend | withdraw

// `calls` has one for each Move.
data Race { lead: TestClient, calls: List<Call> }

// Each tally has its own number of faults, by which it's known afterward.
fn set_up_race() -> Race {
  (lea, ann, bo) = (open_workshop(), joined("ann"), joined("bo"))
  add_tally(ann, "North", "Mugs", 10, 1)
  add_tally(bo, "South", "Mugs", 10, 2)
  (anns, bos) = (copy tallies_seen_by(ann)[0], copy tallies_seen_by(bo)[0])
  recount = Edit.of(anns.report, Report { ..anns.report, faulty: 3 })
  Race {
    lead: lea,
    calls: [
      lea.new_call(closing_call(lea)),
      bo.new_call(Server.tallies.add(this_week, report_of(bo, "East", "Mugs", 10, 4))),
      ann.new_call(Server.tallies.amend(this_week, anns.id, recount)),
      bo.new_call(Server.tallies.withdraw(Seen.of(bos))),
    ],
  }
}

fn each_order() -> List<Move> {
  var order = List<Move>()
  for move in Move.all { order.insert(each(0..order.size + 1), move) }
  order
}

// Starts the calls `gap` apart, and returns each one's move and status.
fn Race.run(self, order: [Move], gap: Duration) -> List<(Move, Int)> {
  tasks.map_index(order.size, at => {
    if gap > 0s { wait(gap * at) }
    (order[at], @calls[Int(order[at])].send().status())
  })
}

fn Race.is_closed(self) -> Bool {
  @lead.send(Server.weeks.summary(this_week)).closing is not none
}

fn Race.check_ending(self, replies: [(Move, Int)]) {
  is_closed = @is_closed()
  for (move, status) in replies { expect status == expected_status(move, is_closed) }
  expect tallies_seen_by(@lead).map(it => it.report.faulty)
    == if is_closed { [2, 1] } else { [4, 3] }
}

table expected_status(move: Move, is_closed: Bool) -> Int {
  :close | true  => 200
  :close | false => 400
  _      | true  => 403
  _      | false => 200
}

test "when checkers race a closing, the week holds just the tallies that the lead saw, or stays open" {
  set_time_limit(5m)
  order = each_order()  // The simulator tries a few schedules of the server's tasks for each.
  play(() => {
    race = set_up_race()
    race.check_ending(simulate(only: [], () => race.run(order, 0s)))
  })
}

test "in a race with a closing, the first to arrive wins, even before it has reached the disk" {
  set_time_limit(5m)
  order = each_order()
  play(() => {
    race = set_up_race()
    set_disk_fault(:slow(500ms))
    replies = race.run(order, 20ms)
    set_disk_fault(:ok)
    power_loss()
    start([])
    expect race.is_closed() == (order[0] is :close)
    race.check_ending(replies)
  })
}

test "when a save races a closing, the week has just the figures that the lead saw, or stays open" {
  set_time_limit(3m)
  first = each(0, 1)
  play(() => {
    (lea, admin) = (open_workshop(), signed_in("admin"))
    racers = [
      lea.new_call(closing_call(lea)),
      admin.new_call(saving_call(admin, "North", [("Mugs", 7)], week: this_week)),
    ]

    statuses = simulate(only: [], () => {
      tasks.map_index(2, at => racers[(first + at) % 2].send().status())
    })

    is_closed = lea.send(Server.weeks.summary(this_week)).closing is not none
    expect (statuses[first], statuses[1 - first]) == if is_closed { (200, 403) } else { (400, 200) }
    expect figures_of(lea, "North", week: this_week).is_empty() == is_closed
  })
}
