// Buttons that move a screen to another week.
import icons { Icon }
import ../../share/calendar { Week, weeks_after }

// `on.step` is given none for the current week, so that the screen goes on following the calendar.
pub view WeekStepper(week: Week, this_week: Week, on.step: Week?) {
  live earlier = weeks_after(week, -1)

  fn step_to(chosen: Week?) {
    on.step(if chosen == this_week { none } else { chosen })
  }

  <div class="row" role="group" aria-label="Week">
    if week != this_week {
      <button class="ghost" on.click={step_to(this_week)}>"Back to this week"</button>
    }
    <button
      class="icon"
      aria-label="A week earlier"
      disabled={@earlier is none}
      on.click={step_to(@earlier)}
    >
      <Icon name={icons.chevron_left}/>
    </button>
    <button
      class="icon"
      aria-label="A week later"
      disabled={week >= this_week}
      on.click={step_to(weeks_after(week, 1))}
    >
      <Icon name={icons.chevron_right}/>
    </button>
  </div>
}
