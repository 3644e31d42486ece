// The form in which a lead enters a whole line's figures.
import widgets/dialog
import widgets/toasts
import ../../share/calendar { Week, week_name }
import ../../src/catalog { Entry }
import ../../src/figures { Figure, Slot }

pub view FigureDialog(week: Week, line: Entry, on.close) {
  live latest = Server.figures.of_line(week, line.id)

  // Each product that's been typed for, by id, as it was shown then. The others follow the server.
  var begun = Map<Text, Slot>()

  <dialog.AlertDialog aria-label="Figures for {line.name}" on.close={on.close()}>
    // Typing that came back after a reload would have lost the figure that it was meant to replace.
    // allow(unchecked-edit): each field is sent with the figure that was seen, which the server checks
    <form
      data-never-store=""
      on.submit={
        await Server.figures.save(week, line.id, form)
        toasts.show("The figures for {line.name} are saved.", kind: :success)
        on.close()
      }
    >
      <h2>"Pieces made on {line.name} in {week_name(week)}"</h2>
      <p class="muted">"Enter 0 for a product that wasn't made. A blank has no figure."</p>
      if @latest is some(slots) {
        for at, slot in slots + retired_meanwhile(@begun, slots) {
          <FigureField
            at={at}
            slot={slot}
            seen={(@begun.get(slot.product_id) else slot).figure}
            on.input={if not @begun.has(slot.product_id) { @begun[slot.product_id] = slot }}
            on.overrule={@begun[slot.product_id] = slot}
          />
        }
      }
      <footer>
        <button type="button" on.click={on.close()}>"Cancel"</button>
        <button class="primary" disabled={@latest is none}>"Save"</button>
      </footer>
    </form>
  </dialog.AlertDialog>
}

// A product that's retired while its figure is being typed stays in the form, so that the save is
// refused, and doesn't go through without it.
fn retired_meanwhile(begun: Map<Text, Slot>, slots: [Slot]) -> List<Slot> {
  offered = Set.of(slots.map(it => it.product_id))
  begun.values().filter(it => not offered.has(it.product_id)).map(it => Slot { ..it, figure: none })
}

view FigureField(at: Int, slot: Slot, seen: Figure?, on.input, on.overrule) {
  <div>
    <input type="hidden" name="changes[{at}].product_id" value={slot.product_id}/>
    <input type="hidden" name="changes[{at}].seen" value={field_text(seen)}/>
    <label>
      <span>
        {slot.product}
        if slot.has_tally and slot.figure is none {
          " " <span class="badge warning">"Missing"</span>
        }
      </span>
      <input
        name="changes[{at}].typed"
        aria-label={slot.product}
        value={field_text(slot.figure)}
        inputmode="numeric"
        autocomplete="off"
        on.input={on.input()}
      />
    </label>
    if slot.figure != seen {
      <p class="row overtaken" role="status">
        <span class="warning">
          if slot.figure is some(figure) {
            "Someone else has changed this to {figure.with_commas()}."
          } else {
            "Someone else has cleared this."
          }
        </span>
        <button
          type="button"
          class="small"
          aria-label="Keep mine for {slot.product}"
          on.click={on.overrule()}
        >
          "Keep mine"
        </button>
      </p>
    }
  </div>
}

fn field_text(figure: Figure?) -> Text { figure.map(it => "{it}") else "" }
