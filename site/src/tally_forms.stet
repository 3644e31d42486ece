// The forms in which a checker enters a tally.
import editing { Draft }
import widgets/dialog
import widgets/toasts
import ../../share/calendar { week_name }
import ../../src/catalog { Catalog, Entry }
import ../../src/tallies { Report, Tally }
import ./layout { Field }
import ./tally_week { HeldOverNotice, HoldWhileTyped, tally_week }

// `beside` is drawn next to the form, and can fill in its line and product.
pub view NewTallyForm(form_week: tally_week, listed: Catalog, beside: view(entry_picker)) {
  var draft = Draft<Report>.blank()
  live picker = entry_picker(on.pick: begin_with(value.0, value.1))

  fn begin_with(line: Entry, product: Entry) {
    @draft.line_id.set(line.id)
    @draft.product_id.set(product.id)
    Window.focus("new-examined")
  }

  <HoldWhileTyped form_week={form_week} draft={@draft}/>
  if listed.lines.all(line => line.is_retired)
      or listed.products.all(product => product.is_retired) {
    <p class="empty">
      <span>
        "A quality lead first has to list a line and a product in the "
        <a href="/workshop">"workshop"</a> "."
      </span>
    </p>
  } else {
    week = form_week.week
    <form
      class="card"
      edits={edit @draft}
      key={week}
      on.submit={
        await Server.tallies.add(week, form)
        form.reset()
        toasts.show("Your tally is in {week_name(week)}.", kind: :success)
      }
    >
      <h2>"Report a tally for {week_name(week)}"</h2>
      if form_week.is_held_over { <HeldOverNotice week={week}/> }
      <ReportFields report={edit @draft} listed={listed} examined_id="new-examined"/>
      <div class="row">
        <button class="primary">"Add tally"</button>
        <small class="muted">
          "Everyone sees the counts. Only you and the leads see your name and note."
        </small>
      </div>
    </form>
    beside(@picker)
  }
}

// A form's draft has to be a var of its own view, so other views fill it in through this.
pub helper entry_picker(on.pick: (Entry, Entry)) {
  pub fn pick(line: Entry, product: Entry) { on.pick((line, product)) }
}

// This follows the tally in its own week, which the screen leaves at midnight on Sunday.
pub view AmendDialog(opened: Tally, listed: Catalog, on.close) {
  live sheet = Server.tallies.sheet(opened.week)
  live tally = @sheet?.tallies.first_where(row => row.tally.id == opened.id)?.tally else opened
  var draft = Draft.of(@tally.report)

  <dialog.AlertDialog aria-label="Amend your tally" on.close={on.close()}>
    <form
      edits={edit @draft}
      key={opened.id}
      on.submit={
        await Server.tallies.amend(opened.week, opened.id, form)
        on.close()
      }
    >
      <h2>"Amend your tally for {week_name(opened.week)}"</h2>
      <ReportFields report={edit @draft} listed={listed}/>
      <footer>
        <button type="button" on.click={on.close()}>"Cancel"</button>
        <button class="primary">"Save"</button>
      </footer>
    </form>
  </dialog.AlertDialog>
}

view ReportFields(edit report: Draft<Report>, listed: Catalog, examined_id: HtmlName? = none) {
  <div class="fields">
    <EntrySelect label="Line" chosen={edit @report.line_id} entries={listed.lines}/>
    <EntrySelect label="Product" chosen={edit @report.product_id} entries={listed.products}/>
    <Field
      label="Pieces examined"
      id={examined_id}
      value={edit @report.examined}
      inputmode="numeric"
      autocomplete="off"
      required
    />
    <Field
      label="Faulty pieces"
      value={edit @report.faulty}
      inputmode="numeric"
      autocomplete="off"
      required
    />
  </div>
  <Field label="Note (optional)" value={edit @report.note} autocomplete="off"/>
}

view EntrySelect(label: Str, edit chosen: Draft<Text>, entries: [Entry]) {
  <div>
    <label>
      {label}
      <select value={edit @chosen} required>
        <option value="">"Choose…"</option>
        for entry in entries if not entry.is_retired or entry.id == @chosen.text() {
          <option value={entry.id}>{entry.name}</option>
        }
      </select>
    </label>
  </div>
}
