// One week's tallies, and the form for reporting another.
import icons { Icon }
import storage
import ../../share/calendar { Week, week_name }
import ../../src/account
import ../../src/catalog
import ../../src/tallies { Tally }
import ../../src/weeks
import ./layout { Shell }
import ./tally_forms { AmendDialog, NewTallyForm }
import ./tally_table { TallyTable }
import ./week_stepper { WeekStepper }
import ./weeks_screen { CloseButton, closing_text }
import ./wording { dates_text }

view TalliesScreen(edit week: Week? = none) at "/tallies" in Shell {
  live sheet = await Server.tallies.sheet(@week)
  live summary = await Server.weeks.summary(@week)
  live listed = await Server.catalog.list()
  live is_lead = await Server.account.is_lead()
  var amending: Tally? = none

  // The week that was current when the tally in the form was begun. The form stays on that when the
  // screen moves on, so that what's typed on Sunday night isn't lost, or saved in the next week.
  // The page brings typing back after a reload, so the tab keeps its week too.
  live kept = storage.slot<Week?>("begun-week", none, area: :session, shows_notice: false)
  var begun = @kept.value
  live is_current = @sheet.week == @sheet.this_week
  live form_week = if @is_current { @begun else @sheet.week } else { @sheet.week }
  live is_open = @summary.closing is none and @sheet.week <= @sheet.this_week

  <title>"Tallies"</title>
  <header>
    <hgroup>
      <h1>"{week_name(@sheet.week)} tallies"</h1>
      <p>{dates_text(@sheet.week, @sheet.week)}</p>
    </hgroup>
    if @summary.may_close {
      <CloseButton key={@sheet.week} summary={@summary}/>
    }
    <WeekStepper week={@sheet.week} this_week={@sheet.this_week} on.step={@week = value}/>
  </header>

  if @summary.closing is some(closing) {
    <p class="alert">
      <Icon name={icons.lock}/>"{closing_text(closing)}. This week's tallies are final."
    </p>
  } else if @sheet.week > @sheet.this_week {
    <p class="empty">"This week hasn't begun yet."</p>
  }
  if @is_open or @form_week != @sheet.week {
    <div class="columns">
      <NewTallyForm
        key={@form_week}
        week={@form_week}
        screen_week={@sheet.week}
        listed={@listed}
        on.typing={
          @begun = if value and @is_current { @form_week } else { none }
          @kept.set(@begun)
        }
      />
    </div>
  }

  <section>
    <h2>
      if @is_lead { "Everyone's tallies" } else { "Your tallies" }
    </h2>
    <TallyTable tallies={@sheet.tallies} shows_checkers={@is_lead} on.amend={@amending = value}/>
  </section>
  if @amending is some(tally) {
    <AmendDialog key={tally.id} opened={tally} listed={@listed} on.close={@amending = none}/>
  }
}
