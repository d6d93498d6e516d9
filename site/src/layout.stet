// What the screens share.
import avatar { Avatar }
import icons { Icon }
import widgets/dialog
import widgets/toasts
import widgets/tooltips
import ../../src/account
import ./sign_in { SignInAgain }

// Goes around every screen.
pub view Layout(children: view()) {
  <title>"The Agenda Writes Itself"</title>
  if Server.session_ended { <SignInAgain/> }

  // An invisible screen keeps its typing and its scroll position.
  <div class.signed-out={Server.session_ended}>children()</div>
  <dialog.ConfirmDialog/>
  <toasts.ToastList/>
  <tooltips.Tooltips/>

  // The last title wins, and the screen's may be private.
  if Server.session_ended { <title>"Sign in again"</title> }
}

// For the screens that a visitor can see.
pub view PublicLayout(children: view()) in Layout {
  <main class="stack public">
    <Brand/>
    children()
  </main>
}

// For the screens that need an account, but aren't about one team.
pub view HomeLayout(children: view()) in Layout {
  live name = await Server.account.my_name()

  task live { await Server.follow_changes() }

  <div class="shell">
    <header><Brand/><AccountLinks name={@name}/></header>
    <main class="flow narrow">children()</main>
  </div>
}

pub view Brand() {
  <a class="brand" href="/"><Icon name={icons.list_ordered}/>"The Agenda Writes Itself"</a>
}

pub view AccountLinks(name: Str) {
  <div class="row end account-links">
    <a href="/account" aria-label="Your account" data-tip={name}><Avatar name={name}/></a>
    // This waits for unfinished saves itself, and holds even if the tab is closed meanwhile.
    <button
      class="ghost icon"
      aria-label="Sign out"
      data-tip="Sign out"
      on.click={Server.sign_out("/")}
    >
      <Icon name={icons.log_out}/>
    </button>
  </div>
}

// An input and its label. If what's typed is refused, Stet puts the reason after the label, inside
// the div.
pub view Field(label: Str, ...input) {<div><label>{label} <input .../></label></div>}
