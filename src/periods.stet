// Which weeks a comparison covers, and which of those count.
import server/backend { User }
import ../share/calendar { Week, days_between, weeks_after }
import ./catalog
import ./counts { Cell }
import ./figures
import ./state { State }

pub type WeekCount = Int where 1 <= it <= 53, "Compare from 1 to 53 weeks."

// `open_weeks` counts those in which a tally could now be added, amended or withdrawn.
pub data Period { first: Week, last: Week, this_week: Week, open_weeks: Int }

// Which kind of pieces a comparison goes by.
pub type Basis = examined | made

// A week that doesn't count by pieces made. `missing` has the line and the product of each figure
// that it lacks.
pub data IncompleteWeek { key week: Week, missing: List<Cell> }

// The latest comes first.
pub fn weeks_ending(last: Week, count: WeekCount) -> List<Week> {
  claim result.all_distinct(week => week)
  claim every at, week in result { days_between(week, last) == 7 * at }
  claim every week: Week {
    result.has(week) == (0 <= days_between(week, last) < 7 * count)
  }

  var covered = List<Week>()
  for back in 0..count {
    invariant covered.size == back
      and every at, week in covered { days_between(week, last) == 7 * at }
    invariant every week: Week {
      covered.has(week) == (0 <= days_between(week, last) < 7 * back)
    }

    covered.push(weeks_after(last, -back) else break)
  }

  covered
}

pub fn period_of(db: State, covered: [Week], this_week: Week) -> Period {
  // If the clock has been set back, a later week may have tallies, which can still be amended.
  open_weeks = covered.count(
    week => (week <= this_week or db.tallies.count_under(week) > 0) and not db.closings.has(week)
  )
  Period { first: covered[covered.size - 1], last: covered[0], this_week, open_weeks }
}

pub fn counted_weeks(basis: Basis, db: State, user: User, covered: [Week]) -> List<Week> {
  claim if covered.all_distinct(week => week) { result.all_distinct(week => week) }
  claim every week: Week {
    result.has(week) == (covered.has(week) and counts_by(basis, db, week))
  }

  covered.filter(week => basis is :examined or figures.missing(db, user, week).is_empty())
}

pub fn incomplete_week(db: State, user: User, week: Week) -> IncompleteWeek {
  claim result.week == week

  missing = figures.missing(db, user, week).map(((line_id, product_id)) => {
    (catalog.name_of(db, :line, line_id), catalog.name_of(db, :product, product_id))
  })

  IncompleteWeek { week, missing: missing.sorted() }
}

// ## What the claims say

pub spec fn Period.has(self, week: Week) -> Bool {
  days_between(@first, week) >= 0 and days_between(week, @last) >= 0
}

pub spec fn counts_by(basis: Basis, db: State, week: Week) -> Bool {
  basis is :examined or figures.is_complete(db, week)
}

// Says that just the period's weeks that don't count are listed.
pub spec fn are_incomplete_weeks(
  listed: [IncompleteWeek],
  basis: Basis,
  db: State,
  period: [Week],
) -> Bool {
  every week: Week {
    listed.any(it => it.week == week) == (period.has(week) and not counts_by(basis, db, week))
  }
}
