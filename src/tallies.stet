// What checkers report: how many pieces of a product they examined on a line, and how many were
// faulty.
import calls { Edit, Seen }
import fields
import server/backend { Now, ServerZone, Tx, User }
import server/private_rows { Private }
import ../share/calendar { Week }
import ./access
import ./account
import ./catalog
import ./roles { Role }
import ./state { State, TallyKey }
import ./weeks

pub type Report = state.Report

// A tally as its checker saw it when they chose to withdraw it.
pub data Tally { key id: Text, week: Week, report: Report }

// A tally, with the rest of what's shown for it.
pub data ListedTally {
  tally: Tally,
  line: Text,
  product: Text,
  rate: F64,
  checker: Text,
  reported_at: Moment,
  first_reported_as: Text?,
  may_change: Bool,
}

pub ListedTally is fields.Fields

// One week's tallies, as far as the user may see them, with the newest first.
pub data Sheet { week: Week, this_week: Week, tallies: List<ListedTally> }

export query sheet(user: User, db: State, now: Now, zone: ServerZone, week: Week?) -> Sheet {
  claim succeeds and are_visible_tallies(result.tallies, db, user, result.week)

  this_week = weeks.current(now, zone)
  shown_week = week else this_week
  Sheet { week: shown_week, this_week, tallies: visible_tallies(db, user, shown_week) }
}

// Says that a checker gets all their own tallies as they're saved and no others, and a lead
// everyone's.
spec fn are_visible_tallies(listed: [ListedTally], db: State, user: User, week: Week) -> Bool {
  (every it in listed {
    visible_report(db, user, (week, it.tally.id)) == it.tally.report
  })
    and every id: Text {
      visible_report(db, user, (week, id)) is none or any it in listed { it.tally.id == id }
    }
}

spec fn visible_report(db: State, user: User, key: TallyKey) -> Report? {
  stored = try db.tallies.row(key)
  may_see = stored.owner == user.id or user.role >= Role.lead.rank()
  if may_see { state.tally_inside(stored).report } else { none }
}

fn visible_tallies(db: State, user: User, week: Week) -> List<ListedTally> {
  claim are_visible_tallies(result, db, user, week)

  var listed = List<ListedTally>()
  for row in db.tallies_in(week).reversed() {
    invariant every it in listed {
      visible_report(db, user, (week, it.tally.id)) == it.tally.report
    }

    invariant every id: Text {
      visible_report(db, user, (week, id)) is none
        or _rest.rows_left().has((week, id))
        or any it in listed { it.tally.id == id }
    }

    stored = row.value()
    saved = access.read_tally(user, stored) else continue
    listed.push(ListedTally {
      tally: Tally { id: row.key().1, week, report: saved.report },
      line: catalog.name_of(db, :line, saved.report.line_id),
      product: catalog.name_of(db, :product, saved.report.product_id),
      rate: F64(saved.report.faulty) / F64(saved.report.examined),
      checker: account.name_of(db, stored.owner),
      reported_at: saved.reported_at,
      first_reported_as: saved.amendment.map(
        it => describe_original(db, it.original, saved.report)
      ),
      may_change: access.change_refusal(db, user, week, stored) is none,
    })
  }

  listed
}

// A note can be long, so it's only repeated if it has changed.
pub fn describe_original(db: State, original: Report, latest: Report) -> Text {
  Report { line_id, product_id, examined, faulty, note } = original
  subject = "{catalog.name_of(db, :product, product_id)} on {catalog.name_of(db, :line, line_id)}"
  counts = "{faulty.with_commas()} faulty of {examined.with_commas()} {subject}"
  if note == latest.note { return counts }
  if note.is_empty() { "{counts}, with no note" } else { "{counts}, with the note “{note}”" }
}

export mutation add(
  user: User,
  edit db: State,
  edit tx: Tx,
  zone: ServerZone,
  week: Week,
  report: Report,
) {
  claim succeeds
    == (week <= weeks.current(old tx.now, zone)
      and (old db).is_open(week)
      and catalog.is_in_use(old db, :line, report.line_id)
      and catalog.is_in_use(old db, :product, report.product_id))
  claim if succeeds {
    any id: Text {
      (old db).tallies.row((week, id)) is none
        and db.own_tally(user.id, (week, id)) == state.Tally { report, reported_at: tx.now }
        and db.differs_only_at(old db, (week, id))
    }
  }

  weeks.check_has_begun(week, tx.now, zone)
  access.check_may_report(db, week)
  catalog.check_in_use(db, :line, report.line_id)
  catalog.check_in_use(db, :product, report.product_id)
  tally = state.Tally { report, reported_at: tx.now }
  db.tallies.insert((week, tx.new_id()), Private(user.id, tally))
}

spec fn may_become(db: State, saved: Report, typed: Report) -> Bool {
  (typed.line_id == saved.line_id or catalog.is_in_use(db, :line, typed.line_id))
    and (typed.product_id == saved.product_id or catalog.is_in_use(db, :product, typed.product_id))
}

spec fn first_report(tally: state.Tally) -> Report { tally.amendment?.original else tally.report }

export mutation amend(
  user: User,
  edit db: State,
  now: Now,
  week: Week,
  id: Text,
  change: Edit<Report>,
) -> Report {
  spec own = (old db).own_tally(user.id, (week, id))
  claim succeeds
    == (own is some(before)
      and (old db).is_open(week)
      and change.over(before.report) returns typed  // It fails if the checker's screen was stale.
      and may_become(old db, before.report, typed))

  claim if succeeds {
    own is some(before)
      and db.own_tally(user.id, (week, id)) is some(after)
      and after.report == change.over(before.report)
      and after.report == result
      and first_report(after) == first_report(before)
      and after.reported_at == before.reported_at
      and db.differs_only_at(old db, (week, id))
  }

  saved = access.tally_to_change(db, user, week, id)
  report = change.over(saved.report)
  if report == saved.report { return report }

  // A count can still be corrected after its line or its product has been retired.
  if report.line_id != saved.report.line_id { catalog.check_in_use(db, :line, report.line_id) }
  if report.product_id != saved.report.product_id {
    catalog.check_in_use(db, :product, report.product_id)
  }

  amendment = state.Amendment { original: saved.amendment?.original else saved.report, at: now }
  db.tallies.put((week, id), Private(user.id, state.Tally { ..saved, report, amendment }))
  report
}

export mutation withdraw(user: User, edit db: State, seen: Seen<Tally>) {
  spec key = (seen.value.week, seen.value.id)
  claim succeeds
    == ((old db).own_tally(user.id, key)?.report == seen.value.report and (old db).is_open(key.0))
  claim if succeeds {
    db.tallies.row(key) is none and db.differs_only_at(old db, key)
  }

  Tally { id, week, .. } = seen.value
  saved = access.tally_to_change(db, user, week, id)
  seen.check_unchanged(Tally { id, week, report: saved.report })
  db.tallies.remove((week, id))
}
