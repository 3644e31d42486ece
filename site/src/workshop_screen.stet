// The lists of lines and products, which a lead keeps.
import ../../src/account
import ../../src/catalog { Entry, Kind }
import ./layout { Shell }

view WorkshopScreen() at "/workshop" in Shell {
  live listed = await Server.catalog.list()
  live is_lead = await Server.account.is_lead()

  <title>"Workshop"</title>
  <header>
    <hgroup>
      <h1>"Workshop"</h1>
      <p>
        "The lines and products that tallies are reported for. A quality lead keeps these lists."
      </p>
    </hgroup>
  </header>
  <div class="columns">
    <EntryList title="Production lines" kind={:line} entries={@listed.lines} may_change={@is_lead}/>
    <EntryList title="Products" kind={:product} entries={@listed.products} may_change={@is_lead}/>
  </div>
}

view EntryList(title: Str, kind: Kind, entries: [Entry], may_change: Bool) {
  <section>
    <h2>{title}</h2>
    if may_change { <NewEntryForm kind={kind}/> }
    if entries.is_empty() { <p class="empty">"No {kind.name}s yet."</p> }
    <ul class="list" id="all-{kind.name}s">
      for entry in entries { <li><div class="name">{entry.name}</div></li> }
    </ul>
  </section>
}

view NewEntryForm(kind: Kind) {
  <form
    class="row"
    on.submit={
      await Server.catalog.add(kind, form)
      form.reset()
    }
  >
    <div>
      <input name="name" aria-label="New {kind.name}" placeholder="New {kind.name}" required/>
    </div>
    <button>"Add {kind.name}"</button>
  </form>
}
