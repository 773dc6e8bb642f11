// The screen that a player keeps open: where they play next, and the scores that wait for them.
import ../../src/forecast
import ../../src/mixers { Overview }
import ../../src/schedule { Current, ShownRound }
import ../../src/standings
import ./bench { Bench }
import ./finish_card { FinishCard, ReopenButton }
import ./game_card { GameCard }
import ./invite_card { InviteCard }
import ./mixer_shell { MixerShell }
import ./my_status { MyStatus }
import ./next_round { DrawBar, WaitingLine }
import ./standings_table { StandingsTable }
import ./title_banner { TitleBanner }

view PlayScreen(id: Text) at "/mixers/{id}" in MixerShell {
  live overview = await Server.mixers.one(id)
  live current = await Server.schedule.current(id)
  live next = await Server.forecast.next_round(id)
  live rows = await Server.standings.list(id)

  if @overview.is_finished {
    <TitleBanner overview={@overview} rows={@rows}/>
    <StandingsTable mixer_id={id} rows={@rows}/>
    if @overview.is_organizer { <div><ReopenButton mixer_id={id}/></div> }
  } else {
    <div class="with-aside">
      <div class="stack">
        if @overview.is_organizer {
          <DrawBar mixer_id={id} next={@next} current={@current}/>
        }
        if @current.unsettled.any(game => game.my_part is :report | :confirm) {
          <p class="alert warning">
            <a href="#unsettled">"An earlier game's score is waiting for you"</a>
          </p>
        }
        <MyStatus overview={@overview} latest={@current.latest} next={@next}/>
        <GamesInHand overview={@overview} current={@current}/>
        if @current.latest is some(latest) { <OtherCourts overview={@overview} latest={latest}/> }
      </div>
      <div class="stack">
        if @current.latest is none { <InviteCard mixer={@overview}/> }
        <WaitingLine next={@next}/>
        if @overview.is_organizer {
          <FinishCard overview={@overview} current={@current} rows={@rows}/>
        }
      </div>
    </div>
  }
}

// A player's game in the latest round, and then their earlier ones that aren't settled. The
// organizer also sees everyone else's, so as to chase them up.
view GamesInHand(overview: Overview, current: Current) {
  live my_latest = current.latest?.games.filter(game => game.is_mine) else []
  live my_earlier = current.unsettled.filter(game => game.is_mine)
  live others = current.unsettled.filter(game => overview.is_organizer and not game.is_mine)

  // This is one loop so that a game keeps its card through a draw, with whatever is being typed.
  for i, game in @my_latest + @my_earlier {
    if i == @my_latest.size { <h2 id="unsettled">"Still to be settled"</h2> }
    <GameCard game={game} may_overrule={overview.is_organizer} names_round={i >= @my_latest.size}/>
  }
  if not @others.is_empty() {
    <section id="earlier" class="stack">
      if @my_earlier.is_empty() { <h2>"Still to be settled"</h2> }
      <div class="games">
        for game in @others { <GameCard game={game} may_overrule names_round/> }
      </div>
    </section>
  }
}

view OtherCourts(overview: Overview, latest: ShownRound) {
  live games = latest.games.filter(game => not game.is_mine)

  if not @games.is_empty() {
    <section class="stack">
      <h2>
        if @games.size < latest.games.size {
          "Also in round {latest.number}"
        } else {
          "Round {latest.number}"
        }
      </h2>
      <div class="games">
        for game in @games {
          <GameCard game={game} may_overrule={overview.is_organizer}/>
        }
      </div>
    </section>
  }
  <Bench bench={latest.bench}/>
}
