// The lines that Compare offers, and which of them are compared.
import ./catalog
import ./counts { Pool }
import ./state { State }

pub type LineStatus = compared | set_aside | unchecked
pub data LineChoice { key id: Text, name: Text, status: LineStatus }

// A line with no tallies isn't compared, since it would leave the rest no product in common.
pub fn offered(db: State, pool: Pool, set_aside: [Text]) -> List<LineChoice> {
  claim are_line_choices(result, db, pool, set_aside)
  claim if catalog.has_unique_names(db) { result.all_distinct(it => it.name) }

  var choices = List<LineChoice>()
  for line in catalog.entries(db, :line) {
    has_tallies = pool.line_total(line.name) is not none
    if line.is_retired and not has_tallies { continue }
    choices.push(LineChoice {
      id: line.id,
      name: line.name,
      status: line_status(has_tallies, set_aside.has(line.id)),
    })
  }

  choices
}

table line_status(has_tallies: Bool, is_set_aside: Bool) -> LineStatus {
  false | _     => :unchecked
  true  | true  => :set_aside
  true  | false => :compared
}

// ## What the claims say

// Says that every line is offered, unless it's retired and has no tallies, and which are compared.
pub spec fn are_line_choices(
  choices: [LineChoice],
  db: State,
  pool: Pool,
  set_aside: [Text],
) -> Bool {
  (every it in choices {
    catalog.listed(db, :line, it.id)?.name == it.name
      and (it.status is :compared) == (pool.has_line(it.name) and not set_aside.has(it.id))
  })
    and every id: Text {
      if catalog.listed(db, :line, id) is some(line) {
        choices.any(it => it.id == id) == (not line.is_retired or pool.has_line(line.name))
      }
    }
}
