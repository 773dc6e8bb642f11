// A game drawn as its court from above, with a name in each service box and the score by the net.
import ../../src/schedule { Person, ShownGame }
import ./games { score_of }

pub view CourtDrawing(game: ShownGame) {
  live score = score_of(game.status)
  live is_confirmed = game.status is :confirmed(_, _, _) | :correcting(_, _, _, _)

  <div class="court" class.called-off={game.status is :called_off(_)}>
    <div class="lines">
      <Half
        team={game.home}
        points={@score?.home}
        has_won={@is_confirmed and @score is some(it) and it.home > it.away}
      />
      <Half
        team={game.away}
        points={@score?.away}
        has_won={@is_confirmed and @score is some(it) and it.away > it.home}
      />
    </div>
  </div>
}

view Half(team: List<Person>, points: Int?, has_won: Bool) {
  <div class="half">
    for player in team {
      <div class="box">
        <span class="seat" class.me={player.is_me} title={player.name}>{player.name}</span>
      </div>
    }
    <div class="kitchen">
      if points is some(number) { <span class="points" class.won={has_won}>"{number}"</span> }
    </div>
  </div>
}
