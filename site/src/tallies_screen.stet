// One week's tallies, and the form for reporting another.
import icons { Icon }
import ../../share/calendar { Week, week_name }
import ../../src/account
import ../../src/catalog
import ../../src/tallies
import ../../src/weeks
import ./layout { Shell }
import ./tally_forms { AmendDialog, NewTallyForm }
import ./tally_table { TallyTable }
import ./week_stepper { WeekStepper }
import ./weeks_screen { CloseButton, closing_text }
import ./wording { dates_text }

view TalliesScreen(edit week: Week? = none) at "/tallies" in Shell {
  live sheet = await Server.tallies.sheet(@week)
  live summary = await Server.weeks.summary(@week)
  live listed = await Server.catalog.list()
  live is_lead = await Server.account.is_lead()
  var amending_id: Text? = none

  <title>"Tallies"</title>
  <header>
    <hgroup>
      <h1>"{week_name(@sheet.week)} tallies"</h1>
      <p>{dates_text(@sheet.week, @sheet.week)}</p>
    </hgroup>
    if @summary.may_close {
      <CloseButton key={@sheet.week} summary={@summary}/>
    }
    <WeekStepper week={@sheet.week} this_week={@sheet.this_week} on.step={@week = value}/>
  </header>

  if @summary.closing is some(closing) {
    <p class="alert">
      <Icon name={icons.lock}/>"{closing_text(closing)}. This week's tallies are final."
    </p>
  } else if @sheet.week > @sheet.this_week {
    <p class="empty">"This week hasn't begun yet."</p>
  } else {
    <div class="columns"><NewTallyForm key={@sheet.week} week={@sheet.week} listed={@listed}/></div>
  }

  <section>
    <h2>
      if @is_lead { "Everyone's tallies" } else { "Your tallies" }
    </h2>
    <TallyTable tallies={@sheet.tallies} shows_checkers={@is_lead} on.amend={@amending_id = value}/>
  </section>
  if @sheet.tallies.first_where(row => row.tally.id == @amending_id) is some(row) {
    <AmendDialog tally={row.tally} listed={@listed} on.close={@amending_id = none}/>
  }
}
