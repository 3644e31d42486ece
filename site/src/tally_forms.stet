// The forms in which a checker enters a tally.
import editing { Draft }
import widgets/dialog
import widgets/toasts
import ../../share/calendar { Week, week_name }
import ../../src/catalog { Catalog, Entry }
import ../../src/coverage
import ../../src/tallies { Report, Tally }
import ./layout { Field }
import ./still_to_check { StillToCheck }

pub view NewTallyForm(week: Week, listed: Catalog) {
  var draft = Draft<Report>.blank()
  live gaps = Server.coverage.gaps(week)

  fn begin_with(line: Entry, product: Entry) {
    @draft.line_id.set(line.id)
    @draft.product_id.set(product.id)
    Window.focus("new-examined")
  }

  if listed.lines.all(line => line.is_retired)
      or listed.products.all(product => product.is_retired) {
    <p class="empty">
      <span>
        "A quality lead first has to list a line and a product in the "
        <a href="/workshop">"workshop"</a> "."
      </span>
    </p>
  } else {
    <form
      class="card"
      edits={edit @draft}
      key={week}
      on.submit={
        await Server.tallies.add(week, form)
        form.reset()
        toasts.show("Your tally is in {week_name(week)}.", kind: :success)
      }
    >
      <h2>"Report a tally"</h2>
      <ReportFields report={edit @draft} listed={listed} examined_id="new-examined"/>
      <div class="row">
        <button class="primary">"Add tally"</button>
        <small class="muted">
          "Everyone sees the counts. Only you and the leads see your name and note."
        </small>
      </div>
    </form>
    if @gaps is some(gaps) {
      <StillToCheck gaps={gaps} on.pick={begin_with(value.0, value.1)}/>
    }
  }
}

pub view AmendDialog(tally: Tally, listed: Catalog, on.close) {
  var draft = Draft.of(tally.report)

  <dialog.AlertDialog aria-label="Amend your tally" on.close={on.close()}>
    <form
      edits={edit @draft}
      key={tally.id}
      on.submit={
        await Server.tallies.amend(tally.week, tally.id, form)
        on.close()
      }
    >
      <h2>"Amend your tally"</h2>
      <ReportFields report={edit @draft} listed={listed}/>
      <footer>
        <button type="button" on.click={on.close()}>"Cancel"</button>
        <button class="primary">"Save"</button>
      </footer>
    </form>
  </dialog.AlertDialog>
}

view ReportFields(edit report: Draft<Report>, listed: Catalog, examined_id: HtmlName? = none) {
  <div class="fields">
    <EntrySelect label="Line" chosen={edit @report.line_id} entries={listed.lines}/>
    <EntrySelect label="Product" chosen={edit @report.product_id} entries={listed.products}/>
    <Field
      label="Pieces examined"
      id={examined_id}
      value={edit @report.examined}
      inputmode="numeric"
      autocomplete="off"
      required
    />
    <Field
      label="Faulty pieces"
      value={edit @report.faulty}
      inputmode="numeric"
      autocomplete="off"
      required
    />
  </div>
  <Field label="Note (optional)" value={edit @report.note} autocomplete="off"/>
}

view EntrySelect(label: Str, edit chosen: Draft<Text>, entries: [Entry]) {
  <div>
    <label>
      {label}
      <select value={edit @chosen} required>
        <option value="">"Choose…"</option>
        for entry in entries if not entry.is_retired or entry.id == @chosen.text() {
          <option value={entry.id}>{entry.name}</option>
        }
      </select>
    </label>
  </div>
}
