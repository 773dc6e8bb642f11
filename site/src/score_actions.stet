// Reporting, confirming and correcting the score of one's own game.
import calls
import icons { Icon }
import ../../src/round { GameId }
import ../../src/schedule { ShownGame, ShownReport }
import ../../src/scores
import ../../src/scoring { Score }
import ./games { describe_result, team_name, waiting_report }
import ./layout { Field }

pub view ScoreActions(game: ShownGame) {
  // The form for a dispute closes by itself once this is no longer the reported score.
  var disputing: Score? = none

  if waiting_report(game.status) is some(ShownReport { score, reporter }) {
    <p class="reported">
      "{reporter} reported that "
      <strong>{describe_result(score, game.home.any(player => player.is_me))}</strong> "."
    </p>
    if @disputing == score {
      <ScoreForm game={game} replacing={score} on.close={@disputing = none}/>
    } else if game.my_part is :confirm {
      <div class="choices">
        <ConfirmButton id={game.id} score={score}/>
        <button on.click={@disputing = score}>"That's not right"</button>
      </div>
    } else {
      <div class="row">
        <p class="muted">"It counts once an opponent confirms it."</p>
        <button class="end" on.click={@disputing = score}>"Correct it"</button>
      </div>
    }
  } else {
    <ScoreForm game={game} replacing={none} on.close={@disputing = none}/>
  }
}

view ConfirmButton(id: GameId, score: Score) {
  live decision = calls.deciding_on(score)

  <button class="primary" on.click={await Server.scores.confirm(id, @decision.seen)}>
    <Icon name={icons.check}/>
    "Confirm score"
  </button>
}

view ScoreForm(game: ShownGame, replacing: Score?, on.close) {
  // The device doesn't keep a half-typed score, which could come back in the next game's form.
  // allow(unchecked-edit): the fields start empty.
  <form
    class="score-form"
    data-never-store=""
    on.submit={
      await Server.scores.report(game.id, replacing, form)
      on.close()
    }
  >
    <ScoreFields game={game}/>
    <div class="choices">
      <button class="primary">"Report score"</button>
      if replacing is not none {
        <button type="button" on.click={on.close()}>"Cancel"</button>
      }
    </div>
  </form>
}

pub view ScoreFields(game: ShownGame) {
  <div class="choices score-fields">
    <Field
      label={team_name(game.home)}
      name="home"
      inputmode="numeric"
      autocomplete="off"
      required
    />
    <Field
      label={team_name(game.away)}
      name="away"
      inputmode="numeric"
      autocomplete="off"
      required
    />
  </div>
}
