// Which week a new tally goes in. That's the week on the screen, unless the week has turned since
// the tally was begun. It's then held over, so that what's typed on Sunday night isn't lost, or
// saved in the next week.
import editing { Draft }
import storage
import ../../share/calendar { Week, week_name }
import ../../src/tallies { Report }
import ../../src/weeks

// This belongs to the screen, since the form starts over whenever its week changes.
pub helper tally_week(screen_week: Week, this_week: Week) {
  // The page brings typing back after a reload, so the tab stores its week too.
  live stored = storage.slot<Week?>("begun-week", none, area: :session, shows_notice: false)
  var begun = @stored.value
  live is_current = screen_week == this_week
  pub live week = if @is_current { @begun else screen_week } else { screen_week }
  pub live is_held_over = @week != screen_week

  pub fn set_typed(is_typed: Bool) {
    @begun = if is_typed and @is_current { @week } else { none }
    @stored.set(@begun)
  }
}

// Holds the form's week for as long as its draft has a count or a note. It draws nothing.
pub view HoldWhileTyped(form_week: tally_week, draft: Draft<Report>) {
  live is_typed =
    [draft.examined.text(), draft.faulty.text(), draft.note.text()].any(text => not text.is_blank())
  var has_just_appeared = true

  task follow_typing {
    restart on @is_typed

    // After a reload or Back, the form is empty for a moment, until the page puts the typing back.
    if @has_just_appeared {
      @has_just_appeared = false
      await sleep(1s)
    }

    form_week.set_typed(@is_typed)
  }
}

// The next shift may find this form, under the new week's heading.
pub view HeldOverNotice(week: Week) {
  live summary = Server.weeks.summary(week)

  <p class="alert warning" role="status">
    if @summary?.closing is none {
      "This tally was begun in {week_name(week)}, and goes in that week. "
    } else {
      "{week_name(week)} is closed, so this tally can't be added. "
    }
    "To report for the new week, empty its counts and note."
  </p>
}
