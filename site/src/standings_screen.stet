// The table, and the games behind each player's line in it.
import ../../src/mixers
import ../../src/schedule
import ../../src/standings
import ./game_card { GameCard }
import ./mixer_shell { MixerShell }
import ./standings_table { StandingsTable, signed }
import ./title_banner { TitleBanner }

view StandingsScreen(id: Text) at "/mixers/{id}/standings" in MixerShell {
  live overview = await Server.mixers.one(id)
  live rows = await Server.standings.list(id)

  <TitleBanner overview={@overview} rows={@rows}/>
  <StandingsTable mixer_id={id} rows={@rows}/>
  <p class="muted">
    "Average margin is points won minus points lost, per confirmed game. The title takes at least "
    {@overview.details.minimum_games.with_noun("game", "games")}
    ". A tie goes to the better share of wins, and then to more games."
  </p>
}

view PlayerScreen(id: Text, player_id: Text) at "/mixers/{id}/standings/{player_id}" in MixerShell {
  live rows = await Server.standings.list(id)
  live rounds = await Server.schedule.rounds(id)
  live games = @rounds
    .flat_map(round => round.games)
    .filter(game => (game.home + game.away).any(player => player.id == player_id))

  if @rows.first_where(it => it.player_id == player_id) is some(row) {
    <header>
      <h2>"{row.name}'s games"</h2>
      <a href="/mixers/{id}/standings">"All standings"</a>
    </header>
    <dl class="stats">
      <div><dt>"Average margin"</dt><dd>{signed(row.average)}</dd></div>
      <div><dt>"Confirmed games"</dt><dd>"{row.games}"</dd></div>
      <div><dt>"Won–lost"</dt><dd>"{row.wins}–{row.games - row.wins}"</dd></div>
      <div><dt>"Points"</dt><dd>"{row.scored}–{row.conceded}"</dd></div>
    </dl>
    if @games.is_empty() {
      <p class="empty">"They haven't been drawn in a game yet."</p>
    }
  } else {
    <p class="empty">"That player isn't in this mixer."</p>
  }

  // These stay if the player is removed, since someone may be typing a score in one.
  <div class="games">
    for game in @games { <GameCard game={game} names_round/> }
  </div>
}
