import calls { ExportCall }
import time
import zone
import server/scenarios { TestClient, kill, move_clock, start, wait }
import ../share/calendar { last_week, next_week, this_week, week_of }
import ./helpers/accounts { joined, signed_in }
import ./helpers/workshop {
  add_tally, amend_faulty, closed_refusal, closing_call, open_workshop, report_of, set_figure,
  tallies_seen_by,
}
import ./main { play }
import ./tallies

with scenarios

test "a closed week's tallies are final for everyone, even after a restart, but no other week's are" {
  play(() => {
    lea = open_workshop()
    checker = if each(true, false) { joined("ann") } else { signed_in("admin") }
    add_tally(checker, "North", "Mugs", 100, 5)
    lea.send(closing_call(lea))
    kill()
    start([])

    tally = copy tallies_seen_by(checker)[0]
    expect add_tally(checker, "North", "Mugs", 1, 0) fails e and e.message == closed_refusal
    expect amend_faulty(checker, tally, 0) fails e and e.message == closed_refusal
    expect checker.send(Server.tallies.withdraw(Seen.of(tally))) fails e
      and e.message == closed_refusal
    add_tally(checker, "North", "Mugs", 1, 0, week: last_week)
  })
}

test "a week is closed by a lead, once, and not before it has begun" {
  play(() => {
    (lea, ann) = (open_workshop(), joined("ann"))
    expect ann.send(closing_call(ann)) fails e
      and e.message == "Only a quality lead can close a week."
    expect not lea.send(Server.weeks.summary(next_week)).may_close
    expect lea.send(closing_call(lea, week: next_week)) fails e
      and e.message == "Week 10 hasn't begun yet."
    lea.send(closing_call(lea))
    expect lea.send(closing_call(lea)) fails e and e.message == "Week 9 has already been closed."
  })
}

test "a week that has ended stays open until it's closed" {
  play(() => {
    add_tally(open_workshop(), "North", "Mugs", 100, 5)
    wait(168h)
    lea = signed_in("lea")
    expect lea.send(Server.weeks.list()).map(it => it.totals.week) == [next_week, this_week]
    amend_faulty(lea, tallies_seen_by(lea)[0], 6)
  })
}

test "one tally in the calendar's first week has every week since then listed" {
  play(() => {
    lea = open_workshop()
    add_tally(lea, "North", "Mugs", 100, 5, week: week_of("2000-01-03"))
    expect lea.send(Server.weeks.list()).size == 1418
  })
}

test "a week isn't closed over an amendment that leaves its sums alone" {
  play(() => {
    lea = open_workshop()
    add_tally(lea, "North", "Mugs", 100, 5)
    (closing, tally) = (closing_call(lea), copy tallies_seen_by(lea)[0])
    moved = calls.Edit.of(tally.report, report_of(lea, "South", "Mugs", 100, 5))
    _ = lea.send(Server.tallies.amend(this_week, tally.id, moved))
    expect lea.send(closing) fails e and e.code == "changed_elsewhere"
  })
}

test "a week isn't closed over an amendment of just a note" {
  play(() => {
    lea = open_workshop()
    add_tally(lea, "North", "Mugs", 100, 5)
    (closing, tally) = (closing_call(lea), copy tallies_seen_by(lea)[0])
    noted = calls.Edit.of(tally.report, state.Report { ..tally.report, note: "To be recounted" })
    _ = lea.send(Server.tallies.amend(this_week, tally.id, noted))
    expect lea.send(closing) fails e and e.code == "changed_elsewhere"
  })
}

test "a week isn't closed over a tally that's moved to another line after the clock is set back" {
  // The store's time stands still through a short step back, and follows a longer one.
  step = each(-30s, -1h)
  play(() => {
    lea = open_workshop()
    add_tally(lea, "North", "Mugs", 100, 5)
    add_tally(lea, "East", "Mugs", 100, 5)
    (closing, tally) = (closing_call(lea), copy tallies_seen_by(lea)[1])
    move_clock(step)
    moved = calls.Edit.of(tally.report, report_of(lea, "South", "Mugs", 100, 5))
    _ = lea.send(Server.tallies.amend(this_week, tally.id, moved))
    expect lea.send(closing) fails e and e.code == "changed_elsewhere"
  })
}

test "a week isn't closed over a note that's amended while the server's clock stands still" {
  play(() => {
    lea = open_workshop()
    add_tally(lea, "North", "Mugs", 100, 5)
    move_clock(-30s)
    (closing, tally) = (closing_call(lea), copy tallies_seen_by(lea)[0])
    noted = calls.Edit.of(tally.report, state.Report { ..tally.report, note: "To be recounted" })
    _ = lea.send(Server.tallies.amend(this_week, tally.id, noted))
    expect lea.send(closing) fails e and e.code == "changed_elsewhere"
  })
}

// A checker who has no tally reports one instead.
type Step = add | withdraw | line | product | examined | faulty | note
type Checker = ann | bo
type Steps = List<(Checker, Step)> where it.size <= 12

fn take_step(checker: TestClient, step: Step) {
  tally = tallies_seen_by(checker).first() else return add_tally(checker, "North", "Mugs", 100, 5)
  elsewhere = report_of(checker, "South", "Vases", 100, 5)
  var report = copy tally.report
  match step {
    :add => return add_tally(checker, "North", "Mugs", 100, 5)
    :withdraw => return checker.send(Server.tallies.withdraw(Seen.of(tally)))
    :line => report.line_id = elsewhere.line_id
    :product => report.product_id = elsewhere.product_id
    :examined => report.examined += 1
    :faulty => report.faulty += 1
    :note => report.note += "!"
  }

  _ = checker.send(Server.tallies.amend(this_week, tally.id, calls.Edit.of(tally.report, report)))
}

test "whatever checkers do, a closing works just if the lead's sheet is as it was" (steps: Steps) {
  set_time_limit(3m)
  play(() => {
    (lea, checkers) = (open_workshop(), [joined("ann"), joined("bo")])
    move_clock(-30s)  // so that every change has the same time
    var looks: List<(tallies.Sheet, ExportCall<()>)> = [
      (lea.send(Server.tallies.sheet(none)), closing_call(lea)),
    ]
    for (checker, step) in steps {
      take_step(checkers[Int(checker)], step)
      looks.push((lea.send(Server.tallies.sheet(none)), closing_call(lea)))
    }

    latest = lea.send(Server.tallies.sheet(none))
    for (sheet, closing) in looks {
      if sheet != latest {
        expect lea.send(closing) fails e and e.code == "changed_elsewhere"
      }
    }

    lea.send((looks.first_where(look => look.0 == latest) else never).1)
  })
}

test "a week isn't closed over a figure that's moved within it, though another week can be" {
  (line, product) = each(("East", "Mugs"), ("North", "Vases"))
  play(() => {
    lea = open_workshop()
    set_figure(lea, "North", "Mugs", 0)
    (closing, other) = (closing_call(lea, week: last_week), closing_call(lea))
    set_figure(lea, "North", "Mugs", none)
    set_figure(lea, line, product, 0)
    expect lea.send(closing) fails e and e.code == "changed_elsewhere"
    lea.send(other)
  })
}

test "a week's totals don't tell a checker when someone else was at work" {
  play(() => {
    (_, ann, bo) = (open_workshop(), joined("ann"), joined("bo"))
    add_tally(ann, "North", "Mugs", 100, 30)
    with_morning_tally = bo.send(Server.weeks.list())
    ann.send(Server.tallies.withdraw(Seen.of(tallies_seen_by(ann)[0])))
    wait(12h)
    add_tally(ann, "North", "Mugs", 100, 30)
    expect bo.send(Server.weeks.list()) == with_morning_tally
  })
}

test "the week turns at the workshop's midnight" {
  tokyo = zone.parse_posix("JST-9") else never
  expect current(time.parse("2027-02-28T14:59:59Z") else never, tokyo) == last_week
  expect current(time.parse("2027-02-28T15:00:00Z") else never, tokyo) == this_week
}
