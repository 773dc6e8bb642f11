// Every round so far, one at a time.
import widgets/tabs
import ../../src/mixers
import ../../src/schedule { ShownGame }
import ./bench { Bench }
import ./game_card { GameCard }
import ./games { score_of, waiting_score }
import ./mixer_shell { MixerShell }

view RoundsScreen(id: Text, edit round: Int? = none) at "/mixers/{id}/rounds" in MixerShell {
  live overview = await Server.mixers.one(id)
  live rounds = await Server.schedule.rounds(id)
  live numbers = @rounds.map(it => it.number)

  // A draw doesn't turn the page on someone who has begun to type a score.
  var typing_in: ShownGame? = none
  live selected = if @typing_in is some(game)
      and @rounds.any(it => it.games.any(now => has_same_form(game, now))) {
    game.round
  } else if @round is some(number) and @numbers.has(number) {
    number
  } else {
    @rounds.size
  }

  // An address can name a round whose tab is off the edge.
  task reveal_tab {
    if @round is some(number) and @numbers.has(number) { Window.scroll_into_view("round-{number}") }
  }

  if @rounds.get(@selected - 1) is some(shown) {
    <tabs.Tabs
      id="rounds"
      aria-label="Rounds"
      items={@numbers.reversed()}
      selected={@selected}
      on.select={
        @round = value
        @typing_in = none
      }
    >
      view label(number) { <span id="round-{number}">"Round {number}"</span> }
    </tabs.Tabs>
    <tabs.Panel id="rounds" class="stack">
      <div class="games">
        for game in shown.games {
          <div on.input={@typing_in = game}>
            <GameCard
              game={game}
              may_overrule={@overview.is_organizer and not @overview.is_finished}
              names_round
            />
          </div>
        }
      </div>
      <Bench bench={shown.bench}/>
    </tabs.Panel>
  } else {
    <p class="empty">"No rounds have been drawn yet."</p>
  }
}

// A form lasts until its game is scored, called off or closed, whoever its players are by then.
fn has_same_form(was: ShownGame, now: ShownGame) -> Bool {
  now.id == was.id
    and now.my_part is not :nothing
    and score_of(now.status) == score_of(was.status)
    and waiting_score(now.status) == waiting_score(was.status)
}
