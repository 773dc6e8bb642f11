// The answer to "Where do I go?", in letters that can be read at arm's length.
import ../../src/forecast { Forecast }
import ../../src/mixers { Overview }
import ../../src/roster
import ../../src/schedule { ShownGame, ShownRound }
import ./attendance_switch { AttendanceSwitch }
import ./games { team_name }

data Notice { headline: Text, detail: Text }

pub view MyStatus(overview: Overview, latest: ShownRound?, next: Forecast) {
  live my_game: ShownGame? = latest?.games.first_where(game => game.is_mine)
  live notice = notice_for(latest, @my_game, next)

  if overview.my_attendance is some(attendance) {
    <div class="banner">
      <div role="status">
        if latest is some(round) { <p class="eyebrow">"Round {round.number}"</p> }
        <h2>{@notice.headline}</h2>
        <p>{@notice.detail}</p>
      </div>
      <AttendanceSwitch
        mixer_id={overview.id}
        player_id={overview.my_id}
        name="me"
        attendance={attendance}
      />
    </div>
  } else {
    <p class="muted">
      "You're organizing, and aren't in the draw. "
      <button class="link" on.click={_ = await Server.roster.join(overview.code, :present)}>
        "I'm playing too"
      </button>
    </p>
  }
}

fn notice_for(latest: ShownRound?, my_game: ShownGame?, next: Forecast) -> Notice {
  if my_game is some(game) and game.status is :in_play {
    return Notice { headline: "You're on {game.court}", detail: lineup(game) }
  }

  if my_game?.status is some(:correcting(_, _, _, none)) {
    return Notice { headline: "Correct the score", detail: "The organizer has reopened your game." }
  }

  if my_game?.my_part is some(:confirm) {
    return Notice { headline: "Check the score", detail: "It counts once your side confirms it." }
  }

  place = next.line.first_where(it => it.person.is_me) else return Notice {
    headline: "You're resting",
    detail: "Mark yourself present to get in the next draw.",
  }

  headline = if latest is none {
    "You're checked in"
  } else if my_game is none {
    "You're sitting this one out"
  } else {
    "Your game is over"
  }

  detail = match place.chance {
    :plays => "As things stand, you play in round {next.number}."
    :maybe => "You may play in round {next.number}, so stay close."
    :sits_out => next.obstacle else "As things stand, you sit out round {next.number}."
  }

  Notice { headline, detail }
}

fn lineup(game: ShownGame) -> Text {
  (home, away) = (game.home[..], game.away[..])
  (ours, theirs) = if home.any(player => player.is_me) { (home, away) } else { (away, home) }
  "With {team_name(ours.filter(player => not player.is_me))}, against {team_name(theirs)}"
}
