// One week's tallies, and the form for reporting another.
import ../../share/calendar { Week, week_name }
import ../../src/account
import ../../src/catalog
import ../../src/tallies { Tally }
import ../../src/weeks
import ./layout { Shell }
import ./still_to_check { StillToCheck }
import ./tally_forms { AmendDialog, NewTallyForm }
import ./tally_table { TallyTable }
import ./tally_week { tally_week }
import ./week_header { WeekHeader }

view TalliesScreen(edit week: Week? = none) at "/tallies" in Shell {
  live sheet = await Server.tallies.sheet(@week)
  live summary = await Server.weeks.summary(@week)
  live listed = await Server.catalog.list()
  live is_lead = await Server.account.is_lead()
  var amending: Tally? = none
  live form_week = tally_week(@sheet.week, @sheet.this_week)
  live is_open = @summary.closing is none and @sheet.week <= @sheet.this_week

  <title>"Tallies"</title>
  <WeekHeader
    title="{week_name(@sheet.week)} tallies"
    contents="tallies"
    week={@sheet.week}
    this_week={@sheet.this_week}
    summary={@summary}
    on.step={@week = value}
  />
  if @is_open or @form_week.is_held_over {
    <div class="columns">
      <NewTallyForm key={@form_week.week} form_week={@form_week} listed={@listed}>
        view beside(picker) {
          <StillToCheck week={@sheet.week} on.pick={picker.pick(value.0, value.1)}/>
        }
      </NewTallyForm>
    </div>
  }

  <section>
    <h2>
      if @is_lead { "Everyone's tallies" } else { "Your tallies" }
    </h2>
    <TallyTable tallies={@sheet.tallies} shows_checkers={@is_lead} on.amend={@amending = value}/>
  </section>
  if @amending is some(tally) {
    <AmendDialog key={tally.id} opened={tally} listed={@listed} on.close={@amending = none}/>
  }
}
