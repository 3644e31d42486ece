// Sets up, changes and reads a workshop by calling the server, with its lines and products by name.
import calls { Edit, ExportCall, Seen }
import server/scenarios { TestClient }
import ../../share/calendar { Week, last_week, this_week }
import ../catalog { Catalog, EntryName }
import ../figures { Change, Figure }
import ../tallies { Report, Tally }
import ../weeks
import ./accounts { invited }

// ## Lines and products

// Lists three lines and three products, and returns the lead who did.
pub fn open_workshop() -> TestClient {
  (lea, _) = invited("lea", :lead)
  for name in ["East", "North", "South"] { lea.send(Server.catalog.add(:line, name)) }
  for name in ["Mugs", "Teapots", "Vases"] { lea.send(Server.catalog.add(:product, name)) }
  lea
}

pub fn entry_id(client: TestClient, name: Str) -> Text {
  Catalog { lines, products } = client.send(Server.catalog.list())
  copy ((lines + products).first_where(entry => entry.name == name) else panic("not listed")).id
}

pub fn rename(lead: TestClient, name: EntryName, new_name: EntryName) {
  _ = lead.send(Server.catalog.rename(entry_id(lead, name), Edit.of(name, new_name)))
}

pub fn retire(lead: TestClient, name: Str) {
  lead.send(Server.catalog.set_retired(entry_id(lead, name), true))
}

// ## Tallies

pub fn report_of(
  client: TestClient,
  line: Str,
  product: Str,
  examined: Int,
  faulty: Int,
) -> Report {
  Report {
    line_id: entry_id(client, line),
    product_id: entry_id(client, product),
    examined,
    faulty,
  }
}

pub fn add_tally(
  checker: TestClient,
  line: Str,
  product: Str,
  examined: Int,
  faulty: Int,
  week: Week = this_week,
) {
  checker.send(Server.tallies.add(week, report_of(checker, line, product, examined, faulty)))
}

pub fn tallies_seen_by(client: TestClient, week: Week = this_week) -> List<Tally> {
  client.send(Server.tallies.sheet(week)).tallies.map(listed => listed.tally)
}

pub fn amend_faulty(checker: TestClient, tally: Tally, faulty: Int) {
  change = Edit.of(tally.report, Report { ..tally.report, faulty })
  _ = checker.send(Server.tallies.amend(tally.week, tally.id, change))
}

// ## Figures

// The call that would give a line's products these figures, from those that this client sees now.
pub fn saving_call(
  client: TestClient,
  line: Str,
  typed: [(Str, Figure?)],
  week: Week = last_week,
) -> ExportCall<()> {
  slots = client.send(Server.figures.of_line(week, entry_id(client, line)))
  changes = typed.map(((product, figure)) => {
    seen = slots.first_where(it => it.product == product)?.figure
    Change { product_id: entry_id(client, product), seen, typed: figure }
  })

  Server.figures.save(week, entry_id(client, line), changes)
}

pub fn set_figure(
  lead: TestClient,
  line: Str,
  product: Str,
  figure: Figure?,
  week: Week = last_week,
) {
  lead.send(saving_call(lead, line, [(product, figure)], week: week))
}

pub fn figures_of(client: TestClient, line: Str, week: Week = last_week) -> List<Text> {
  client.send(Server.figures.of_line(week, entry_id(client, line)))
    .filter_map(it => it.figure.map(figure => "{it.product} {figure}"))
}

// ## Closing

// The call that would close a week, as this client sees it now.
pub fn closing_call(client: TestClient, week: Week = this_week) -> ExportCall<()> {
  Server.weeks.close(Seen.of(client.send(Server.weeks.summary(week)).totals))
}

pub const closed_refusal = "Week 9 is closed, so its tallies are final."
