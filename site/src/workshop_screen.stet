// The lists of lines and products, which a lead keeps.
import editing { Draft }
import ../../src/account
import ../../src/catalog { Entry, Kind }
import ./layout { Shell }

view WorkshopScreen() at "/workshop" in Shell {
  live listed = await Server.catalog.list()
  live is_lead = await Server.account.is_lead()

  <title>"Workshop"</title>
  <header>
    <hgroup>
      <h1>"Workshop"</h1>
      <p>
        "The lines and products that tallies are reported for. A quality lead keeps these lists."
      </p>
    </hgroup>
  </header>
  <div class="columns">
    <EntryList title="Production lines" kind={:line} entries={@listed.lines} may_change={@is_lead}/>
    <EntryList title="Products" kind={:product} entries={@listed.products} may_change={@is_lead}/>
  </div>
  if @is_lead {
    <p class="muted">
      "A retired line or product takes no new tallies. Its earlier ones still count."
    </p>
  }
}

view EntryList(title: Str, kind: Kind, entries: [Entry], may_change: Bool) {
  <section>
    <h2>{title}</h2>
    if may_change { <NewEntryForm kind={kind}/> }
    if entries.is_empty() { <p class="empty">"No {kind.name}s yet."</p> }
    <ul class="list" id="all-{kind.name}s">
      for entry in entries { <EntryRow entry={entry} may_change={may_change}/> }
    </ul>
  </section>
}

view NewEntryForm(kind: Kind) {
  <form
    class="row"
    on.submit={
      await Server.catalog.add(kind, form)
      form.reset()
    }
  >
    <div>
      <input name="name" aria-label="New {kind.name}" placeholder="New {kind.name}" required/>
    </div>
    <button>"Add {kind.name}"</button>
  </form>
}

view EntryRow(entry: Entry, may_change: Bool) {
  var is_renaming = false

  <li class.retired={entry.is_retired} tabindex="-1">
    if @is_renaming {
      <RenameForm entry={entry} on.close={@is_renaming = false}/>
    } else {
      <div class="name">{entry.name}</div>
      if entry.is_retired { <span class="badge">"Retired"</span> }
      if may_change {
        <button class="ghost small" aria-label="Rename {entry.name}" on.click={@is_renaming = true}>
          "Rename"
        </button>
        verb = if entry.is_retired { "Restore" } else { "Retire" }
        <button
          class="ghost small"
          aria-label="{verb} {entry.name}"
          on.click={await Server.catalog.set_retired(entry.id, not entry.is_retired)}
        >
          {verb}
        </button>
      }
    }
  </li>
}

view RenameForm(entry: Entry, on.close) {
  var draft = Draft.of(entry.name)

  <form
    class="row"
    edits={edit @draft}
    key={entry.id}
    on.submit={
      await Server.catalog.rename(entry.id, form)
      on.close()
    }
  >
    <div><input aria-label="Name" value={edit @draft} required autofocus/></div>
    <button class="primary">"Save"</button>
    <button type="button" on.click={on.close()}>"Cancel"</button>
  </form>
}
