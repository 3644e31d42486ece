// The workshop's products and production lines.
import calls { Edit }
import unicode
import extra/text_order
import server/backend { Tx, User }
import ./access
import ./state { State }

pub type Kind = state.Kind
pub type EntryName = state.EntryName

pub data Entry { key id: Text, name: EntryName, is_retired: Bool }
pub data Catalog { lines: List<Entry>, products: List<Entry> }

pub spec fn listed(db: State, kind: Kind, id: Str) -> Entry? {
  saved = try db.catalog.row(id)
  if saved.kind == kind {
    Entry { id, name: saved.name, is_retired: saved.is_retired }
  } else {
    none
  }
}

pub spec fn has_name(db: State, kind: Kind, name: Text) -> Bool {
  any id: Text { listed(db, kind, id)?.name == name }
}

// The store's unique index checks this at every save, but a proof doesn't know that.
pub spec fn has_unique_names(db: State) -> Bool {
  every kind: Kind, id: Text, other: Text {
    if listed(db, kind, id) is some(entry) and other != id {
      listed(db, kind, other)?.name != entry.name
    }
  }
}

// Returns the lines or the products, in the order that a person would sort their names.
pub fn entries(db: State, kind: Kind) -> List<Entry> {
  claim result.all_distinct(entry => entry.id)
  claim if has_unique_names(db) { result.all_distinct(entry => entry.name) }
  claim every entry in result { listed(db, kind, entry.id) == entry }
  claim every id: Text {
    if listed(db, kind, id) is some(entry) { result.has(entry) }
  }

  var found = List<Entry>()
  for row in db.catalog.all() {
    invariant found.all_distinct(entry => entry.id)
    invariant every entry in found {
      listed(db, kind, entry.id) == entry and not _rest.rows_left().has(entry.id)
    }

    invariant every id: Text {
      if listed(db, kind, id) is some(entry) { found.has(entry) or _rest.rows_left().has(id) }
    }

    saved = row.value()
    if saved.kind == kind {
      found.push(Entry { id: row.key(), name: saved.name, is_retired: saved.is_retired })
    }
  }

  text_order.sort_by(edit found, entry => entry.name)
  found
}

// Returns none unless this is the id of an entry of that kind.
pub fn find(db: State, kind: Kind, id: Str) -> state.Entry? {
  claim result?.name == listed(db, kind, id)?.name
  claim result?.is_retired == listed(db, kind, id)?.is_retired

  entry = try db.catalog.get(id)
  if entry.kind == kind { entry } else { none }
}

pub fn name_of(db: State, kind: Kind, id: Str) -> Text {
  claim listed(db, kind, id)?.name == result

  entry = find(db, kind, id) else panic("a tally's line and product stay listed")
  entry.name
}

pub spec fn is_in_use(db: State, kind: Kind, id: Str) -> Bool {
  listed(db, kind, id)?.is_retired == false
}

pub fn check_in_use(db: State, kind: Kind, id: Str) {
  claim succeeds == is_in_use(db, kind, id)

  entry = find(db, kind, id) else fail calls.invalid("Choose a {kind.name}.")
  if entry.is_retired { fail calls.invalid("{entry.name} has been retired.") }
}

export query list(_user: User, db: State) -> Catalog {
  Catalog { lines: entries(db, :line), products: entries(db, :product) }
}

export mutation add(user: User, edit db: State, edit tx: Tx, kind: Kind, name: EntryName) {
  access.check_lead(user, "change the products and lines")
  id = tx.new_id()
  db.catalog.insert(id, state.Entry { kind, name: free_name(db, id, kind, name) })
}

export mutation rename(user: User, edit db: State, id: Text, name: Edit<EntryName>) -> EntryName {
  var entry = access.entry_to_change(db, user, id)
  entry.name = free_name(db, id, entry.kind, name.over(entry.name))
  db.catalog.put(id, entry)
  entry.name
}

export mutation set_retired(user: User, edit db: State, id: Text, is_retired: Bool) {
  entry = access.entry_to_change(db, user, id)
  db.catalog.put(id, state.Entry { ..entry, is_retired })
}

// Tidies a name for the entry `id`, and refuses it if another entry of that kind has it. The
// store's unique index can't go by tidied names, since saved data may have two that differ only in
// spaces.
fn free_name(db: State, id: Str, kind: Kind, typed: EntryName) -> EntryName {
  name = EntryName.of(tidied(typed)) else fail calls.invalid("Enter a name.", field: "name")
  key = unicode.name_key(name)
  for row in db.catalog.all() {
    other = row.value()
    if other.kind == kind and unicode.name_key(tidied(other.name)) == key and row.key() != id {
      fail calls.invalid("There's already a {kind.name} called {other.name}.", field: "name")
    }
  }

  name
}

// Drops zero-width spaces, and leaves one plain space between words. The zero-width joiner and
// non-joiner stay, since they change how some scripts and emoji are drawn.
fn tidied(name: Str) -> Text {
  visible = unicode.split_where(name, it => it is '\u{200b}' | '\u{2060}' | '\u{feff}').join("")
  unicode.words(visible).join(" ")
}
