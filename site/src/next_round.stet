// Who is in line for the next round, and the organizer's buttons for drawing it.
import icons { Icon }
import widgets/dialog
import ../../src/draws
import ../../src/forecast { Forecast, Place }
import ../../src/schedule { Current }

pub view WaitingLine(next: Forecast) {
  <div class="card stack">
    <hgroup>
      <h2>"In line for round {next.number}"</h2>
      <p>"Those who have played least go first."</p>
    </hgroup>
    if next.line.is_empty() {
      <p class="muted">"Nobody is present yet."</p>
    } else {
      <ol class="line">
        for place in next.line key place.person.id { <PlaceRow place={place}/> }
      </ol>
    }
  </div>
}

view PlaceRow(place: Place) {
  <li class.mine={place.person.is_me}>
    <span class="name">{place.person.name}</span>
    <small class="muted">{place.games.with_noun("game", "games")}</small>
    match place.chance {
      :plays => <span class="badge success">"Plays"</span>
      :maybe => <span class="badge primary">"Maybe"</span>
      :sits_out => <span class="badge">"Sits"</span>
    }
  </li>
}

pub view DrawBar(mixer_id: Text, next: Forecast, current: Current) {
  live left_over = next.line.size - 4 * next.game_count

  fn draw() {
    number = next.number
    unreported = current.latest?.games.count(game => game.status is :in_play) else 0
    if unreported > 0 {
      title = "{unreported.with_noun("game has", "games have")} no score yet"
      detail = "Those players may still be on court. They can report their score after the draw."
      if not await dialog.confirm(title, detail: detail, accept: "Draw anyway") { return }
    }

    await Server.draws.draw(mixer_id, number)
  }

  fn take_back(round_id: Text, number: Int) {
    detail = "Its games will be dropped, and you can draw it again with whoever is present."
    if await dialog.confirm("Take back round {number}?", detail: detail, accept: "Take it back") {
      await Server.draws.take_back(mixer_id, round_id)
    }
  }

  <div class="card row draw-bar">
    <div class="summary">
      <p class="eyebrow">"Next round"</p>
      <p>
        if next.obstacle is some(reason) {
          {reason}
        } else {
          "{next.line.size} present: {next.game_count.with_noun("game", "games")}, {@left_over} sitting out"
        }
      </p>
    </div>
    if current.may_take_back and current.latest is some(latest) {
      <button class="ghost" on.click={await take_back(latest.id, latest.number)}>
        "Take back round {latest.number}"
      </button>
    }
    <button class="primary" disabled={next.obstacle is not none} on.click={await draw()}>
      <Icon name={icons.shuffle}/>
      "Draw round {next.number}"
    </button>
  </div>
}
