// Every round so far, one at a time.
import locale
import widgets/tabs
import ../../src/mixers
import ../../src/schedule { Person }
import ./game_card { GameCard }
import ./mixer_shell { MixerShell }

view RoundsScreen(id: Text, edit round: Int? = none) at "/mixers/{id}/rounds" in MixerShell {
  live overview = await Server.mixers.one(id)
  live rounds = await Server.schedule.rounds(id)
  live numbers = @rounds.map(it => it.number)
  live selected = if @round is some(number) and @numbers.has(number) {
    number
  } else {
    @rounds.size
  }

  if @rounds.get(@selected - 1) is some(shown) {
    <tabs.Tabs
      id="rounds"
      aria-label="Rounds"
      items={@numbers.reversed()}
      selected={@selected}
      on.select={@round = value}
    >
      view label(number) { "Round {number}" }
    </tabs.Tabs>
    <tabs.Panel id="rounds" class="stack">
      <div class="games">
        for game in shown.games {
          <GameCard
            game={game}
            may_overrule={@overview.is_organizer and not @overview.is_finished}
          />
        }
      </div>
      <Bench bench={shown.bench}/>
    </tabs.Panel>
  } else {
    <p class="empty">"No rounds have been drawn yet."</p>
  }
}

pub view Bench(bench: List<Person>) {
  if not bench.is_empty() {
    <p class="bench"><strong>"Sitting out: "</strong> {locale.list(bench.map(it => it.name))}</p>
  }
}
