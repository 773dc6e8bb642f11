// A view for a TV or a tablet by the courts. It has no buttons that change anything.
import ../../src/mixers
import ../../src/schedule { ShownGame }
import ../../src/standings { Standing }
import ./game_card { GameCard }
import ./layout { Layout }
import ./rounds_screen { Bench }
import ./standings_screen { TitleBanner }
import ./standings_table { StandingsTable }

view BoardScreen(id: Text) at "/board/{id}" in Layout {
  live overview = await Server.mixers.one(id)
  live current = await Server.schedule.current(id)
  live rows = await Server.standings.list(id)

  task live { await Server.follow_changes() }

  <title>"{@overview.details.title}: big screen"</title>
  <main class="board dark">
    <header class="row">
      <img src="/ball.svg" alt="" width="44" height="44"/>
      <h1>
        {@overview.details.title}
        if not @overview.is_finished and @current.latest is some(latest) {
          " · Round {latest.number}"
        }
      </h1>
      <p class="end">
        if not @overview.is_finished { "Join with " <strong>{@overview.code}</strong> }
      </p>
      <a class="button ghost" href="/mixers/{id}">"Exit"</a>
    </header>
    <div class="stack">
      if @overview.is_finished {
        <TitleBanner overview={@overview} rows={@rows}/>
      } else if @current.latest is some(latest) {
        <div class="games">
          for game in latest.games { <GameCard game={ShownGame { ..game, my_part: :nothing, guests: [] }}/> }
        </div>
        <Bench bench={latest.bench}/>
      } else {
        <p class="empty">"The courts will show here once the first round is drawn."</p>
      }
    </div>
    <StandingsTable mixer_id={id} rows={@rows.map(row => Standing { ..row, is_me: false })}/>
  </main>
}
