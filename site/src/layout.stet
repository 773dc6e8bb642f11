// What the screens share.
import avatar { Avatar }
import widgets/dialog
import widgets/toasts
import ../../src/account
import ./sign_in { SignInAgain }

// Goes around every screen.
pub view Layout(children: view()) {
  <title>"Paddle Shuffle"</title>
  if Server.session_ended { <SignInAgain/> }

  // An invisible screen keeps its typing and its scroll position.
  <div class.signed-out={Server.session_ended}>
    children()
    <dialog.ConfirmDialog/>
    <toasts.ToastList/>
  </div>

  // The last title wins, and the screen's may be private.
  if Server.session_ended { <title>"Sign in again"</title> }
}

// Goes around the screens that need no account.
pub view VisitorShell(children: view()) in Layout {
  <div class="shell">
    <header><Brand/></header>
    <main class="flow narrow">children()</main>
  </div>
}

// Goes around the screens that need an account, and aren't about one mixer.
pub view HomeShell(children: view()) in Layout {
  live name = await Server.account.my_name()

  <div class="shell">
    <header>
      <Brand/>
      <div class="row end">
        <AccountLink name={@name}/>
        <button class="ghost" on.click={Server.sign_out("/")}>"Sign out"</button>
      </div>
    </header>
    <main class="flow narrow">children()</main>
  </div>
}

pub view Brand() {
  <a class="brand" href="/"><img src="/ball.svg" alt="" width="26" height="26"/>"Paddle Shuffle"</a>
}

pub view AccountLink(name: Str) {
  <a class="account-link" href="/account" aria-label="Your account"><Avatar name={name}/></a>
}

// An input and its label. If what's typed is refused, Stet puts the reason after the label, inside
// the div.
pub view Field(label: Str, ...input) {<div><label>{label} <input .../></label></div>}
