import test_tabs
import server/members
import server/private_rows { Private }
import server/saved_state
import server/scenarios
import ../share/calendar { this_week }
import ./comparison
import ./helpers/accounts { signed_in }
import ./helpers/tabs { charted }
import ./helpers/workshop { entry_id }
import ./main { play, scene_settings }
import ./roles { Role }
import ./state { database }

with scenarios

test "a name that differs from another's only in its spaces is refused" {
  play(() => {
    lead = signed_in("admin")
    lead.send(Server.catalog.add(:line, "Line 1"))
    lead.send(Server.catalog.add(:line, "Line1"))
    twins: List<EntryName> = ["line  1", "line\t1", "line\n1", "line\u{a0}1", "l\u{200b}ine 1"]
    refusal = "There's already a line called Line 1."
    for twin in twins {
      expect lead.send(Server.catalog.add(:line, twin)) fails e and e.message == refusal
      renaming = Server.catalog.rename(entry_id(lead, "Line1"), Edit.of("Line1", twin))
      expect lead.send(renaming) fails e and e.message == refusal
    }

    lead.send(Server.catalog.add(:product, "Line  1"))
    expect lead.send(Server.catalog.list()).products.map(it => it.name) == ["Line 1"]
  })
}

// Saves two lines as an earlier release could, each with a tally.
fn save_twins() {
  with saved_state.Store = database.open(state.store_options) {
    members.add_admin_from_env_with(
      "ADMIN_EMAIL",
      "ADMIN_PASSWORD",
      database,
      Role.admin.rank(),
      (draft, admin) => {
        edit db = draft.state
        db.names.insert(admin.id, "Admin")
        db.catalog.insert("mugs", state.Entry { kind: :product, name: "Mugs" })
        db.catalog.insert("1", state.Entry { kind: :line, name: "Line 1" })
        db.catalog.insert("2", state.Entry { kind: :line, name: "Line  1" })
        for line in 1..=2 {
          report = state.Report {
            line_id: "{line}",
            product_id: "mugs",
            examined: 100,
            faulty: line,
          }

          tally = state.Tally { report, reported_at: Moment.epoch() }
          db.tallies.insert((this_week, "{line}"), Private(admin.id, tally))
        }
      },
    )
    database.close()
  }
}

fn start_with_twins() -> u8 {
  save_twins() catch e { panic("{e}") }
  main.main()
}

test "two saved names that differ only in spaces are counted apart, and either can be mended"
    with test_tabs {
  (id, name) = each(("1", "Line 1"), ("2", "Line  1"))
  scenarios.run(start_with_twins, settings: scene_settings(), () => {
    lead = signed_in("admin")
    tab = lead.open_tab("/")
    expect charted(tab) == ["Line 1 | 1.00% 1st | 1.00% 1st", "Line 1 | 2.00% 2nd | 2.00% 2nd"]

    for is_retired in [true, false] {
      lead.send(Server.catalog.set_retired(id, is_retired))
      expect lead.send(Server.catalog.list()).lines.has(Entry { id, name, is_retired })
    }

    expect lead.send(Server.catalog.rename(id, Edit.of(name, "Line 2"))) == "Line 2"
    expect lead.send(Server.comparison.overview(none, 1, [])).lines.map(it => it.name)
      == if id == "1" { ["Line 2", "Line  1"] } else { ["Line 1", "Line 2"] }
  })
}

// ## Generated names

table Space       | text: Str {
  plain           | " "
  tab             | "\t"
  line_break      | "\r\n"
  line_separator  | "\u{2028}"
  no_break        | "\u{a0}"
  narrow_no_break | "\u{202f}"
  ideographic     | "\u{3000}"
}

table ZeroWidth | text: Str {
  space         | "\u{200b}"
  word_joiner   | "\u{2060}"
  no_break      | "\u{feff}"
}

type Stroke = letter(is_capital: Bool) | space(Space) | zero_width(ZeroWidth)
type Strokes = List<Stroke> where it.size <= 6

fn typed_text(strokes: [Stroke]) -> Text {
  strokes
    .map(stroke => Text(match stroke {
      :letter(is_capital) => if is_capital { "A" } else { "a" }
      :space(it) => it.text
      :zero_width(it) => it.text
    }))
    .join("")
}

// What a reader sees: the letters, with a gap wherever some space came between two of them.
fn seen_text(strokes: [Stroke]) -> Text {
  var seen = "", has_gap = false
  for stroke in strokes {
    if stroke is :space(_) { has_gap = not seen.is_empty() }
    if stroke is not :letter(_) { continue }
    if has_gap { seen += " " }
    seen += typed_text([stroke])
    has_gap = false
  }

  seen
}

test "a name is saved as it's seen, and refused just if another of its kind is seen the same" (
  kind: Kind,
  strokes: Strokes,
  other_kind: Kind,
  other_strokes: Strokes,
) {
  name = EntryName.of(typed_text(strokes)) else return
  other = EntryName.of(typed_text(other_strokes)) else return

  // An earlier release saved names as they were typed.
  var db = State {}
  db.catalog.insert("other", state.Entry { kind: other_kind, name: other })
  if kind == other_kind and seen_text(strokes).equals_no_case_ascii(seen_text(other_strokes)) {
    expect free_name(db, "own", kind, name) fails e and e.message.starts_with("There's already")
  } else {
    expect free_name(db, "own", kind, name) == seen_text(strokes)
  }

  // An entry's own name never stands in its way.
  expect free_name(db, "other", other_kind, name) == seen_text(strokes)
}
