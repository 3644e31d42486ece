// What the server saves, and the rules that it follows. Rows are held in memory, and each change is
// synced to a log on disk before the reply is sent.
import time
import unicode
import server/members
import server/private_rows { Private }
import server/saved_state
import server/store
import ../share/calendar { Week }
import ./roles { Role }

// A form shows the message that follows each `where`.
pub type UserName = Text
  where not it.is_blank() and it.char_count() <= 100, "Enter a name of up to 100 characters."

pub type EntryName = Text
  where not it.is_blank() and it.char_count() <= 40, "Enter a name of up to 40 characters."

pub type Kind = line | product

// A production line or a product. A retired one takes no new tallies, and keeps its old ones.
pub data Entry { kind: Kind, name: EntryName, is_retired: Bool = false }

pub data EntryIndexes { name: store.Index<Text> }

pub EntryIndexes is store.Indexes<Text, Entry> {
  fn add_keys(edit self, _id: Text, entry: Entry) {
    @name.add_unique(name_key(entry.kind, entry.name))
  }
}

pub fn name_key(kind: Kind, name: Str) -> Text { "{kind.name} {unicode.name_key(name)}" }

pub type Examined = Int where 1 <= it <= 1_000_000, "Enter a number from 1 to 1,000,000."
pub type Faulty = Int where 0 <= it <= 1_000_000, "Enter a number from 0 to 1,000,000."
pub type Note = Text where it.char_count() <= 200, "Keep the note to 200 characters."

// The part of a tally that its checker fills in.
pub data Report {
  line_id: Text,
  product_id: Text,
  examined: Examined,
  faulty: Faulty,
  note: Note = "",
} where faulty <= examined, "There can't be more faulty pieces than were examined."

// What a tally said when it was first reported, and when it was last amended.
pub data Amendment { original: Report, at: Moment }

pub type TallyKey = (Week, Text)
pub data Tally { report: Report, reported_at: Moment, amendment: Amendment? = none }

// Lets a claim look inside a saved tally, whoever it belongs to.
pub spec fn tally_inside(stored: Private<Tally>) -> Tally {
  stored.read(private_rows.read_as(stored.owner)) else never
}

pub data Closing { lead_id: Text, at: Moment }

// How many pieces of a product a line made in a week. Zero means that it made none.
pub type Figure = Int where 0 <= it <= 100_000_000, "Enter a whole number from 0 to 100,000,000."

// The week, and the ids of the line and the product.
pub type FigureKey = (Week, Text, Text)

pub type State {
  // By user id. Show these to others, and not email addresses.
  pub names: store.Table<Text, UserName> = store.Table(),
  pub catalog: store.Table<Text, Entry, store.InMemory, EntryIndexes> = store.Table(),  // by id

  // By week and id. Each belongs to its checker, so that nobody is blamed for the faults they
  // found.
  pub tallies: store.Table<(Week, Text), Private<Tally>> = store.Table(),
  pub closings: store.Table<Week, Closing> = store.Table(),
  pub figures: store.Table<(Week, Text, Text), Figure> = store.Table(),
}

pub State is store.Tables

pub fn State.tallies_in(self, week: Week) -> store.Iter<TallyKey, Private<Tally>> {
  from self

  claim result.plan.is_exact
    and not result.plan.is_limited
    and identical(result.plan.rows, result.rows_left())
  claim every key: TallyKey {
    identical(
      result.rows_left().get(key),
      if key.0 == week { @tallies.contents().get(key) } else { none },
    )
  } by {
    // A week is saved as its day's number, which no other week has.
    time.epoch_day_round_trip(week)
    time.epoch_day_round_trip(key.0)
  }

  @tallies.all().under(week)
}

pub fn State.figures_in(self, week: Week) -> store.Iter<FigureKey, Figure> {
  from self

  claim result.plan.is_exact
    and not result.plan.is_limited
    and identical(result.plan.rows, result.rows_left())
  claim every key: FigureKey {
    identical(
      result.rows_left().get(key),
      if key.0 == week { @figures.contents().get(key) } else { none },
    )
  } by {
    time.epoch_day_round_trip(week)
    time.epoch_day_round_trip(key.0)
  }

  @figures.all().under(week)
}

// Says that this is `was` with one tally saved or removed, and with nothing else changed.
pub spec fn State.differs_only_at(self, was: State, key: TallyKey) -> Bool {
  @tallies.differs_only_at(was.tallies, key) and identical(self, State { ..was, tallies: @tallies })
}

// The tally that has this key, if it's this checker's.
pub spec fn State.own_tally(self, checker_id: Str, key: TallyKey) -> Tally? {
  stored = try @tallies.row(key)
  if stored.owner == checker_id { tally_inside(stored) } else { none }
}

pub spec fn State.is_open(self, week: Week) -> Bool { @closings.row(week) is none }

pub const database = saved_state.Database<State>.new()

// Users sign in with an email address that they've shown is theirs. Their session is in a cookie.
pub const store_options: saved_state.Options = saved_state.Options {
  members: members.Options {
    token_transport: :cookie,
    names: :confirmed_emails,
    // So that an admin who leaves can be removed by another.
    top_role: Role.admin.rank(),
  },
}

pub State is saved_state.Stored {
  keeps_members = true
  keeps_jobs = true
  staff_role = Role.lead.rank()  // The lowest rank for an export that takes `Staff`.

  // This runs after every change. If a rule is broken, nothing is saved.
  fn rules(before: State, after: State, edit tx: saved_state.Tx) {
    State { names, catalog, tallies, closings, figures } = after
    is_lead = tx.role >= Role.lead.rank()

    only_own_name = names.all_changes(before.names, (user_id, _, _) => user_id == tx.user_id)
    kept_names = tx.keeps_rule("only a lead can set someone else's name", only_own_name or is_lead)
    proved require kept_names

    listed_by_lead = catalog.all_changes(before.catalog, (_, _, _) => is_lead)
    kept_catalog = tx.keeps_rule("only a lead changes the products and lines", listed_by_lead)
    proved require kept_catalog

    stays_listed = catalog.all_changes(before.catalog, (_, old_entry, new_entry) => {
      old_entry is none or old_entry?.kind == new_entry?.kind
    })

    kept_entries = tx.keeps_rule("a product or a line never leaves the list", stays_listed)
    proved require kept_entries

    only_own_tallies = tallies.all_old_rows(before.tallies, tally => tally.owner == tx.user_id)
      and tallies.all_new_values(before.tallies, tally => tally.owner, id => id == tx.user_id)
    kept_owners =
      tx.keeps_rule("a checker adds, amends and withdraws only their own tallies", only_own_tallies)
    proved require kept_owners

    only_open_weeks =
      tallies.all_changes(before.tallies, (key, _, _) => not before.closings.has(key.0))
    kept_tallies = tx.keeps_rule("a closed week's tallies never change", only_open_weeks)
    proved require kept_tallies

    only_new_closings =
      closings.all_changes(before.closings, (_, old_closing, _) => is_lead and old_closing is none)
    kept_closings =
      tx.keeps_rule("only a lead closes a week, and it stays closed", only_new_closings)
    proved require kept_closings

    entered_by_lead = figures.all_changes(before.figures, (_, _, _) => is_lead)
    kept_figures = tx.keeps_rule("only a lead changes a figure", entered_by_lead)
    proved require kept_figures

    only_open_figures =
      figures.all_changes(before.figures, (key, _, _) => not before.closings.has(key.0))
    kept_final = tx.keeps_rule("a closed week's figures never change", only_open_figures)
    proved require kept_final

    are_listed = figures.all_changes(before.figures, (key, _, _) => {
      catalog.get(key.1)?.kind == :line and catalog.get(key.2)?.kind == :product
    })

    kept_listed = tx.keeps_rule("a figure is for a listed product on a listed line", are_listed)
    proved require kept_listed
  }

  fn invariants(before: State, after: State, edit checks: saved_state.Checks) {
    on_listed_line = after.tallies.all_new_values(
      before.tallies,
      stored => stored.read(private_rows.read_as(stored.owner))?.report.line_id,
      id => id is some(line_id) and after.catalog.get(line_id)?.kind == :line,
    )

    for_listed_product = after.tallies.all_new_values(
      before.tallies,
      stored => stored.read(private_rows.read_as(stored.owner))?.report.product_id,
      id => id is some(product_id) and after.catalog.get(product_id)?.kind == :product,
    )

    kept_listed = checks.keeps_rule(
      "a tally is for a listed product on a listed line",
      on_listed_line and for_listed_product,
    )
    proved require kept_listed
  }
}
