// The invitation that a mixer's code or its link leads to.
import router
import ../../src/mixer { Attendance }
import ../../src/roster
import ./layout { HomeShell }
import ./mixer_shell { DayAndPlace }

view JoinScreen(code: Text) at "/join/{code}" in HomeShell {
  live invitation = await Server.roster.invitation(code)

  fn join(attendance: Attendance) {
    id = await Server.roster.join(code, attendance)
    router.replace("/mixers/{id}")
  }

  // They rest until they've taken over their guest, so that no draw seats them as two players.
  fn join_as_former_guest() {
    id = await Server.roster.join(code, :resting)
    router.replace("/mixers/{id}/players?was_guest=true")
  }

  <title>"Join {@invitation.details.title}"</title>
  <div class="card stack invitation">
    <img src="/ball.svg" alt="" width="64" height="64"/>
    <p class="eyebrow">"{@invitation.organizer} invites you to"</p>
    <h1>{@invitation.details.title}</h1>
    <DayAndPlace details={@invitation.details}/>
    if @invitation.has_joined {
      <a class="button primary" href="/mixers/{@invitation.mixer_id}">
        "You're in. Open the mixer"
      </a>
    } else if @invitation.is_finished {
      <p>"This mixer has already finished."</p>
    } else {
      <button class="primary" on.click={await join(:present)}>"I'm here and ready to play"</button>
      <button on.click={await join(:resting)}>"Join, and check in later"</button>
      <button on.click={await join_as_former_guest()}>"I've been playing as a guest"</button>
    }
  </div>
}
