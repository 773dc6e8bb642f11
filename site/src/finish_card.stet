// The organizer's ways to end a mixer, or to go on with one that has ended.
import icons { Icon }
import router
import widgets/dialog
import ../../src/mixers { Overview }
import ../../src/schedule { Current }
import ../../src/standings { Standing }

pub view FinishCard(overview: Overview, current: Current, rows: List<Standing>) {
  fn finish() {
    if await dialog.confirm(
      "Finish the mixer?",
      detail: warnings(current, rows),
      accept: "Finish",
    ) {
      await Server.mixers.set_finished(overview.id, true)
    }
  }

  fn delete() {
    if await dialog.confirm(
      "Delete {overview.details.title}?",
      accept: "Delete",
      is_destructive: true,
    ) {
      await Server.mixers.delete(overview.id)
      router.push("/")
    }
  }

  <div class="card stack">
    if current.latest is none {
      <h2>"Not going ahead?"</h2>
      <p class="muted">"A mixer can be deleted until its first round is drawn."</p>
      <button on.click={await delete()}>"Delete mixer"</button>
    } else {
      <h2>"Done for the day?"</h2>
      <p class="muted">"Finishing locks the scores and awards the title."</p>
      <button on.click={await finish()}><Icon name={icons.flag}/>"Finish mixer"</button>
    }
  </div>
}

fn warnings(current: Current, rows: [Standing]) -> Text {
  var sentences = List<Text>()
  unsettled = current.unsettled.size
    + (current.latest?.games.count(game => game.status is :in_play | :reported(_, _)) else 0)
  if unsettled > 0 {
    sentences.push(
      "{unsettled.with_noun("game has", "games have")} no confirmed score, and won't count."
    )
  }

  if not rows.any(row => row.holds_title) {
    sentences.push(
      "Nobody has played enough games for the title. You can lower the minimum in Setup."
    )
  }

  sentences.push("You can reopen the mixer afterward.")
  sentences.join(" ")
}

pub view ReopenButton(mixer_id: Text) {
  <button on.click={await Server.mixers.set_finished(mixer_id, false)}>"Reopen mixer"</button>
}
