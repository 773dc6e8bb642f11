// One game, with whatever the person looking at it may do about its score.
import calls
import icons { Icon }
import widgets/dialog
import widgets/menus
import ../../src/schedule { ShownGame, Status }
import ../../src/scores
import ./court_drawing { CourtDrawing }
import ./games { describe_loss, describe_report, unconfirmed_report }
import ./guest_scoring { GuestButtons }
import ./score_actions { ScoreActions }

pub view GameCard(game: ShownGame, may_overrule: Bool = false, names_round: Bool = false) {
  <article class="card game">
    <div class="row game-heading">
      <h3>
        if names_round { "Round {game.round} · " }
        {game.court}
      </h3>
      <StatusBadge status={game.status}/>
      if may_overrule and not game.is_off_for_good { <OrganizerMenu game={game}/> }
    </div>
    <CourtDrawing game={game}/>
    if game.status is :confirmed(_, reporter, confirmer) | :correcting(_, reporter, confirmer, _) {
      <div class="game-note muted">
        <p>
          "Reported by {signed_by(reporter, game.phones.reporter)}, confirmed by {signed_by(confirmer, game.phones.confirmer)}"
        </p>
        if game.corrected_from is some(score) {
          <p>"Corrected from {describe_loss(game, score)}"</p>
        }
        if game.status is :correcting(_, _, _, _) {
          <p>"This score counts until a correction is confirmed."</p>
        }
      </div>
    }
    if game.my_part is not :nothing {
      <div class="stack game-actions"><ScoreActions game={game}/></div>
    } else if game.status is :correcting(_, _, _, some(report)) {
      <p class="game-note">"Unconfirmed: {describe_report(game, report)}."</p>
    } else if game.status is :called_off(some(report)) {
      <p class="game-note">"Called off after {describe_report(game, report)}."</p>
    } else if game.status is :reported(_, reporter) and game.phones.unconfirmed is none {
      <p class="game-note muted">"Reported by {reporter}"</p>
    }
    // None of those says whose phone a guest's report came from.
    if game.phones.unconfirmed is some(owner) and unconfirmed_report(game.status) is some(report) {
      <p class="game-note muted">"Reported by {signed_by(report.reporter, owner)}"</p>
    }
    if not game.guests.is_empty() { <GuestButtons game={game}/> }
  </article>
}

fn signed_by(name: Str, phone: Text?) -> Text {
  owner = phone else return name
  "{name} on {owner}'s phone"
}

view StatusBadge(status: Status) {
  match status {
    :in_play => <span class="badge">"No score yet"</span>
    :reported(_, _) => <span class="badge warning">"Unconfirmed"</span>
    :confirmed(_, _, _) => <span class="badge success">"Confirmed"</span>
    :correcting(_, _, _, _) => <span class="badge warning">"Open for correction"</span>
    :called_off(_) => <span class="badge">"Called off"</span>
  }
}

view OrganizerMenu(game: ShownGame) {
  live decision = calls.deciding_on(game.status)
  live place = "{game.court} in round {game.round}"

  action call_off() {
    skip if running

    detail = "It won't count in the standings, or as a turn on court. "
      + "You can reopen it until the next draw. After that it's final, even if the draw is taken back."
    if await dialog.confirm(
      "Call off the game on {@place}?",
      detail: detail,
      accept: "Call it off",
      is_destructive: true,
    ) {
      await Server.scores.call_off(game.id, @decision.seen)
    }
  }

  action reopen() {
    skip if running

    detail = match game.status {
      :called_off(some(_)) => "Its report will come back, and count once an opponent confirms it."
      :called_off(none) => "It will have no score until its players report and confirm one."
      else =>
        "Its players will be asked for a correction. This score counts until they confirm one."
    }

    if await dialog.confirm("Reopen the game on {@place}?", detail: detail, accept: "Reopen it") {
      await Server.scores.reopen(game.id, @decision.seen)
    }
  }

  action cancel_correction() {
    skip if running

    if await dialog.confirm(
      "Cancel the correction on {@place}?",
      detail: "The confirmed score stands, and any new report is dropped.",
      accept: "Cancel it",
      decline: "Keep it open",
    ) {
      await Server.scores.cancel_correction(game.id, @decision.seen)
    }
  }

  <menus.Menu class="ghost icon small" aria-label="Options for {@place}">
    view label() { <Icon name={icons.ellipsis}/> }
    if game.status is :in_play | :reported(_, _) {
      <menus.MenuItem on.click={call_off()}>"Call off this game"</menus.MenuItem>
    } else if game.status is :correcting(_, _, _, _) {
      <menus.MenuItem on.click={cancel_correction()}>"Cancel the correction"</menus.MenuItem>
    } else {
      <menus.MenuItem on.click={reopen()}>"Reopen this game"</menus.MenuItem>
    }
  </menus.Menu>
}
