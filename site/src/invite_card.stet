import browser { window }
import icons { Icon }
import widgets/dialog
import widgets/toasts
import ../../src/mixers { Overview }

pub view InviteCard(mixer: Overview) {
  fn copy_link() {
    if await Clipboard.write("{window.location.origin}/join/{mixer.code}") {
      toasts.show("The link is copied.", kind: :success)
    } else {
      toasts.show("This browser wouldn't copy the link. Share the code instead.", kind: :warning)
    }
  }

  fn replace_code() {
    detail = "The old code and its link will stop working. Everyone who has joined stays."
    if await dialog.confirm("Change the code?", detail: detail, accept: "Change it") {
      await Server.mixers.replace_code(mixer.id)
    }
  }

  <aside class="card stack">
    <h2>"Invite players"</h2>
    <p class="join-code">{mixer.code}</p>
    <p class="muted">"They sign in and enter this code, or open the link."</p>
    <div class="row">
      <button on.click={await copy_link()}><Icon name={icons.link}/>"Copy link"</button>
      if mixer.is_organizer {
        <button class="ghost" on.click={await replace_code()}>"Change code"</button>
      }
    </div>
  </aside>
}
