// One week's tallies, and the form for reporting another.
import storage
import ../../share/calendar { Week, week_name }
import ../../src/account
import ../../src/catalog
import ../../src/tallies { Tally }
import ../../src/weeks
import ./layout { Shell }
import ./tally_forms { AmendDialog, NewTallyForm }
import ./tally_table { TallyTable }
import ./week_header { WeekHeader }

view TalliesScreen(edit week: Week? = none) at "/tallies" in Shell {
  live sheet = await Server.tallies.sheet(@week)
  live summary = await Server.weeks.summary(@week)
  live listed = await Server.catalog.list()
  live is_lead = await Server.account.is_lead()
  var amending: Tally? = none

  // The week that was current when the tally in the form was begun. The form stays on that when the
  // screen moves on, so that what's typed on Sunday night isn't lost, or saved in the next week.
  // The page brings typing back after a reload, so the tab keeps its week too.
  live kept = storage.slot<Week?>("begun-week", none, area: :session, shows_notice: false)
  var begun = @kept.value
  live is_current = @sheet.week == @sheet.this_week
  live form_week = if @is_current { @begun else @sheet.week } else { @sheet.week }
  live is_open = @summary.closing is none and @sheet.week <= @sheet.this_week

  <title>"Tallies"</title>
  <WeekHeader
    title="{week_name(@sheet.week)} tallies"
    contents="tallies"
    week={@sheet.week}
    this_week={@sheet.this_week}
    summary={@summary}
    on.step={@week = value}
  />
  if @is_open or @form_week != @sheet.week {
    <div class="columns">
      <NewTallyForm
        key={@form_week}
        week={@form_week}
        screen_week={@sheet.week}
        listed={@listed}
        on.typing={
          @begun = if value and @is_current { @form_week } else { none }
          @kept.set(@begun)
        }
      />
    </div>
  }

  <section>
    <h2>
      if @is_lead { "Everyone's tallies" } else { "Your tallies" }
    </h2>
    <TallyTable tallies={@sheet.tallies} shows_checkers={@is_lead} on.amend={@amending = value}/>
  </section>
  if @amending is some(tally) {
    <AmendDialog key={tally.id} opened={tally} listed={@listed} on.close={@amending = none}/>
  }
}
