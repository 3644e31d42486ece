// What the screens share.
import avatar { Avatar }
import icons { Icon }
import router
import widgets/dialog
import widgets/toasts
import ../../src/account
import ./sign_in { SignInAgain }

// On a tablet a table's rows aren't cards yet, so it has to do without its lesser columns.
pub var is_tablet = Window.matches_media("(min-width: 641px) and (max-width: 1023px)")

// A table this short fits on the smallest page, and can be read without a search.
const short_table_rows = 10

pub fn is_long_table(row_count: Int) -> Bool { row_count > short_table_rows }

// Goes around every screen.
pub view Layout(children: view()) {
  <title>"Fair Defect Tallies"</title>
  if Server.session_ended { <SignInAgain/> }

  // An invisible screen keeps its typing and its scroll position.
  <div class.signed-out={Server.session_ended}>children()</div>

  // The last title wins, and the screen's may be private.
  if Server.session_ended { <title>"Sign in again"</title> }
}

// Goes around the screens that a visitor can open.
pub view Entrance(children: view()) in Layout {
  <main class="flow narrow entrance">children()</main>
}

// Goes around the screens that need an account.
pub view Shell(children: view()) in Layout {
  live name = await Server.account.my_name()
  live is_lead = await Server.account.is_lead()

  // Shows what the rest of the workshop has done meanwhile.
  task live { await Server.follow_changes() }

  <div class="shell">
    <header>
      <a class="brand" href="/" aria-label="Fair Defect Tallies">
        <Icon name={icons.scale}/><span>"Fair Defect Tallies"</span>
      </a>
      <nav>
        <a href="/" aria-current={if is_at("") { "page" }}>
          <Icon name={icons.chart_bar}/>"Compare"
        </a>
        <a href="/tallies" aria-current={if is_at("tallies") { "page" }}>
          <Icon name={icons.clipboard_list}/>"Tallies"
        </a>
        <a href="/made" aria-current={if is_at("made") { "page" }}>
          <Icon name={icons.boxes}/>"Made"
        </a>
        <a href="/weeks" aria-current={if is_at("weeks") { "page" }}>
          <Icon name={icons.calendar_check}/>"Weeks"
        </a>
        <a href="/workshop" aria-current={if is_at("workshop") { "page" }}>
          <Icon name={icons.factory}/>"Workshop"
        </a>
        if @is_lead {
          <a href="/people" aria-current={if is_at("people") { "page" }}>
            <Icon name={icons.users}/>"People"
          </a>
        }
      </nav>
      <div class="row">
        <a class="account" href="/account" aria-label="Your account">
          <Avatar name={@name}/>
          <span class="wide-only">{@name}</span>
        </a>
        <button class="ghost small" on.click={Server.sign_out("/")}>"Sign out"</button>
      </div>
    </header>
    <main class="flow">children()</main>
  </div>
  <dialog.ConfirmDialog/>
  <toasts.ToastList/>
}

fn is_at(section: Str) -> Bool { (router.segments().first() else "") == section }

// An input and its label. If what's typed is refused, Stet puts the reason after the label, inside
// the div.
pub view Field(label: Str, ...input) {<div><label>{label} <input .../></label></div>}
