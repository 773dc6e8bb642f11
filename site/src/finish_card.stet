// The organizer's ways to end a mixer, or to go on with one that has ended.
import icons { Icon }
import router
import widgets/dialog
import ../../src/mixers { Overview }
import ../../src/schedule { Current, ShownGame }
import ../../src/standings { Standing }
import ./games { current_games, describe_report, waiting_report }

pub view FinishCard(overview: Overview, current: Current, rows: List<Standing>) {
  live games = current_games(current)
  live waiting = @games.filter(game => not game.confirmers.is_empty())

  fn finish() {
    if await dialog.confirm("Finish the mixer?", detail: warnings(@games, rows), accept: "Finish") {
      await Server.mixers.set_finished(overview.id, true)
    }
  }

  fn delete() {
    if await dialog.confirm(
      "Delete {overview.details.title}?",
      accept: "Delete",
      is_destructive: true,
    ) {
      await Server.mixers.delete(overview.id)
      router.push("/")
    }
  }

  <div class="card stack">
    if current.latest is none {
      <h2>"Not going ahead?"</h2>
      <p class="muted">"A mixer can be deleted until its first round is drawn."</p>
      <button on.click={await delete()}>"Delete mixer"</button>
    } else {
      <h2>"Done for the day?"</h2>
      <p class="muted">"Finishing locks the scores and awards the title."</p>
      <button disabled={not @waiting.is_empty()} on.click={await finish()}>
        <Icon name={icons.flag}/>"Finish mixer"
      </button>
      if not @waiting.is_empty() {
        <p>
          "You can't finish while a score is waiting. Get it confirmed, call off its game, or cancel its correction."
        </p>
        <ul class="stack waiting">
          for game in @waiting { <WaitingScore game={game}/> }
        </ul>
      }
    }
  </div>
}

view WaitingScore(game: ShownGame) {
  report = waiting_report(game.status) else return

  <li>
    <a href="/mixers/{game.id.mixer_id}/rounds?round={game.round}">
      "Round {game.round} · {game.court}"
    </a>
    if game.status is :correcting(_, _, _, _) { " (correction)" }
    ": {describe_report(game, report)}. "
    <strong>"{game.confirmers.map(player => player.name).join(" or ")} must confirm."</strong>
  </li>
}

fn warnings(games: [ShownGame], rows: [Standing]) -> Text {
  var sentences = List<Text>()
  unscored = games.count(game => game.status is :in_play)
  if unscored > 0 {
    sentences.push(
      "{unscored.with_noun("game has", "games have")} no confirmed score, and won't count."
    )
  }

  if not rows.any(row => row.holds_title) {
    sentences.push(
      "Nobody has played enough games for the title. You can lower the minimum in Setup."
    )
  }

  sentences.push("You can reopen the mixer afterward.")
  sentences.join(" ")
}

pub view ReopenButton(mixer_id: Text) {
  <button on.click={await Server.mixers.set_finished(mixer_id, false)}>"Reopen mixer"</button>
}
