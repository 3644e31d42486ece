// The top of Tallies and of Made: the week, its buttons, and a notice if it can't be changed.
import icons { Icon }
import ../../share/calendar { Week }
import ../../src/weeks { Summary }
import ./closing { CloseButton, closing_text }
import ./week_stepper { WeekStepper }
import ./wording { dates_text }

// `contents` is what the screen lists, such as "tallies".
pub view WeekHeader(
  title: Str,
  contents: Str,
  week: Week,
  this_week: Week,
  summary: Summary,
  on.step: Week?,
) {
  <header>
    <hgroup><h1>{title}</h1><p>{dates_text(week, week)}</p></hgroup>
    if summary.may_close { <CloseButton key={week} summary={summary}/> }
    <WeekStepper week={week} this_week={this_week} on.step={on.step(value)}/>
  </header>

  if summary.closing is some(closing) {
    <p class="alert">
      <Icon name={icons.lock}/>"{closing_text(closing)}. This week's {contents} are final."
    </p>
  } else if week > this_week {
    <p class="empty">"This week hasn't begun yet."</p>
  }
}
