// Plays random evenings through the server, and keeps a score sheet of its own to compare with. The
// sheet shares no code with the server.
import calls { Seen }
import random { Rng }
import server/scenarios
import ./club { Club, club_of }
import ./main { play }
import ./schedule { ShownGame, ShownRound }
import ./scores { score }
import ./standings

data Line { is_present: Bool = true, turns: Int = 0, margins: List<Int> = [] }

const names: [Str] = ["ann", "bo", "cy", "di", "ed", "flo", "gus", "hal", "ida", "jo", "kim"]

test "over a random evening, every draw is fair and the table adds up" with scenarios {
  set_time_limit(2m)
  play(() => {
    club = club_of(names)
    var rng = random.new(each(1..=4)), sheet = Map.of(names, name => (Text(name), Line {}))
    for _ in 0..14 {
      resting = rng.sample(names, rng.below(6))
      for name in names {
        line_of(edit sheet, name).is_present = not resting.has(name)
        club.mark(name, if resting.has(name) { :resting } else { :present })
      }

      drawn = club.draw()
      check_draw(drawn, sheet)
      for game in drawn.games { play_out(club, game, edit rng, edit sheet) }
    }

    check_table(club, sheet)
  })
}

fn line_of(edit sheet: Map<Text, Line>, name: Str) -> edit Line { sheet.get(name) else never }

fn check_draw(drawn: ShownRound, sheet: Map<Text, Line>) {
  seated = drawn.games.flat_map(game => game.home + game.away).map(player => player.name)
  present = sheet.filter((_, line) => line.is_present)
  playing = present.filter((name, _) => seated.has(name))
  waiting = present.filter((name, _) => not seated.has(name))
  expect seated.size == playing.size and seated.size == min(8, present.size / 4 * 4)
  expect waiting.all((_, out) => playing.all((_, on_court) => on_court.turns <= out.turns))
  expect drawn.bench.map(player => player.name).sorted() == waiting.keys()
}

// Most games are confirmed. The rest are called off, never reported or never confirmed.
fn play_out(club: Club, game: ShownGame, edit rng: Rng, edit sheet: Map<Text, Line>) {
  if rng.chance(0.15) {
    return club.olga.send(Server.scores.call_off(game.id, Seen.of(game.status)))
  }

  for player in game.home + game.away { line_of(edit sheet, player.name).turns += 1 }
  if rng.chance(0.1) { return }

  final = if rng.chance(0.5) { score(11, rng.below(10)) } else { score(rng.below(10), 11) }
  club.person(game.away[rng.below(2)].name).send(Server.scores.report(game.id, none, final))
  if rng.chance(0.15) { return }

  club.person(game.home[rng.below(2)].name).send(Server.scores.confirm(game.id, Seen.of(final)))
  for player in game.home {
    line_of(edit sheet, player.name).margins.push(final.home - final.away)
  }

  for player in game.away {
    line_of(edit sheet, player.name).margins.push(final.away - final.home)
  }
}

fn check_table(club: Club, sheet: Map<Text, Line>) {
  rows = club.olga.send(Server.standings.list(club.id))
  expect rows.size == names.size
  var previous = 99.0
  for row in rows {
    margins = (sheet.get(row.name) else never).margins
    average = F64(margins.sum()) / F64(margins.size)
    expect row.games == margins.size and row.wins == margins.count(margin => margin > 0)
    expect row.average == average and average <= previous
    previous = average
  }
}
