import ./round { Game, Round }
import ./scoring { Agreement, Outcome, Report, Score }

fn tally(player_id: Str, games: Size, wins: Size, margin: Int) -> Tally {
  Tally { player_id, games, wins, scored: max(margin, 0), conceded: max(-margin, 0) }
}

fn places(everyone: [Tally]) -> List<Int> { everyone.map(one => place_of(one, everyone)) }

fn holders(everyone: [Tally], minimum: Int) -> List<Text> {
  title_holders(everyone, minimum).map(holder => holder.player_id)
}

test "only confirmed games are added up, even for someone who has left" {
  game = Game {
    court: "North",
    home: Team { first: "a", second: "b" },
    away: Team { first: "c", second: "d" },
  }

  won = Report { score: Score { home: 11, away: 4 }, reporter: "a" }
  lost = Report { score: Score { home: 9, away: 11 }, reporter: "a" }
  outcomes: [Outcome] = [
    :confirmed(Agreement { report: won, confirmer: "c", replaced: none }),
    :reported(won),
    :in_play,
    :called_off(1, none),
    :confirmed(Agreement { report: lost, confirmer: "d", replaced: none }),
  ]
  rounds = outcomes.map(outcome => SavedRound {
    id: "",
    number: 1,
    drawn: Round { games: [game], bench: [] },
    outcomes: [outcome],
  })

  expect tallies(["a", "b", "c", "e"], rounds) == [
    Tally { player_id: "a", games: 2, wins: 1, scored: 20, conceded: 15 },
    Tally { player_id: "b", games: 2, wins: 1, scored: 20, conceded: 15 },
    Tally { player_id: "c", games: 2, wins: 1, scored: 15, conceded: 20 },
    Tally { player_id: "e" },
    Tally { player_id: "d", games: 2, wins: 1, scored: 15, conceded: 20 },
  ]
}

test "the average counts and not the total, and the title takes the minimum" {
  everyone = [tally("steady", 6, 6, 18), tally("late", 3, 2, 12), tally("lucky", 1, 1, 11)]
  expect places(everyone) == [3, 2, 1]
  expect holders(everyone, 3) == ["late"] and holders(everyone, 4) == ["steady"]
  expect holders(everyone, 7).is_empty() and holders([], 1).is_empty()
}

test "a tie goes to the share of wins, then to more games, and is then shared" {
  expect places([tally("a", 6, 4, 12), tally("b", 3, 3, 6)]) == [2, 1]
  expect places([tally("a", 2, 1, 4), tally("b", 4, 2, 8)]) == [2, 1]
  level = [tally("a", 2, 1, 4), tally("b", 2, 0, -3), tally("c", 2, 1, 4)]
  expect places(level) == [1, 3, 1] and holders(level, 2) == ["a", "c"]
}

test "someone with no games comes after someone who has only lost" {
  expect places([tally("new", 0, 0, 0), tally("unlucky", 2, 0, -20)]) == [2, 1]
}

type Games = Int where 1 <= it <= 6
type Margin = Int where -12 <= it <= 12

test "once anyone has qualified, the title goes to the best average" (
  results: List<(Games, Margin)>,
) {
  everyone = results.map(((games, margin)) => tally("", games, 1, margin))
  averages = results.filter(it => it.0 >= 3).map(((games, margin)) => margin * 60 / games)
  found = title_holders(everyone, 3).map(holder => holder.margin() * 60 / holder.games)
  expect found.min() == averages.max()
}
