// The steps that prove ranking.stet's claims.
part of ranking

// ## Totals

spec fn has_added(by_player: Map<Text, Tally>, players: [Text], added: [Result]) -> Bool {
  (every id, tally in by_player {
    tally.player_id == id and adds_up(tally, added) and (players.has(id) or tally.games > 0)
  })
    and (every id in players { by_player.has(id) })
    and (every one in added { by_player.has(one.player_id) })
}

spec fn has_one_more_game(
  before: Map<Text, Tally>,
  after: Map<Text, Tally>,
  team: Team,
  scored: Int,
  conceded: Int,
) -> Bool {
  (every id: Text { after.has(id) == (before.has(id) or team.has(id)) })
    and every id, tally in after {
      was = before.get(id) else Tally { player_id: id }
      seats = Int(id == team.first) + Int(id == team.second)
      tally.player_id == was.player_id
        and tally.games == was.games + seats
        and tally.wins == was.wins + (if scored > conceded { seats } else { 0 })
        and tally.scored == was.scored + seats * scored
        and tally.conceded == was.conceded + seats * conceded
    }
}

proof fn game_is_added(
  before: Map<Text, Tally>,
  after: Map<Text, Tally>,
  players: [Text],
  added: [Result],
  team: Team,
  scored: Int,
  conceded: Int,
) {
  require has_added(before, players, added),
    has_one_more_game(before, after, team, scored, conceded)
  claim has_added(after, players, added + results_for(team, scored, conceded))

  prove every id, tally in after {
    adds_up(tally, added + results_for(team, scored, conceded))
  } by {
    prove adds_up(before.get(id) else Tally { player_id: id }, added)
  }
}

// ## Order

proof fn leads_add(a: Int, a_games: Int, b: Int, b_games: Int, c: Int, c_games: Int) {
  require a_games > 0 and b_games > 0 and c_games > 0

  spec first = lead(a, a_games, b, b_games)
  spec second = lead(b, b_games, c, c_games)
  spec whole = lead(a, a_games, c, c_games)
  claim if first >= 0 and second >= 0 {
    whole >= 0 and (whole == 0) == (first == 0 and second == 0)
  }

  prove whole * b_games == first * c_games + second * a_games
}

// Whoever is ahead of one player is also ahead of all who are level with them or behind them.
proof fn ranks_are_in_order(a: Tally, b: Tally, c: Tally) {
  claim if outranks(a, c) { outranks(a, b) or outranks(b, c) }

  if a.games > 0 and b.games > 0 and c.games > 0 {
    leads_add(
      c.scored - c.conceded,
      c.games,
      b.scored - b.conceded,
      b.games,
      a.scored - a.conceded,
      a.games,
    )
    leads_add(c.wins, c.games, b.wins, b.games, a.wins, a.games)
  }
}

// Someone whom nobody outranks.
spec fn best_of(everyone: [Tally]) -> Tally {
  require everyone.size > 0
  claim everyone.has(result) and every other in everyone { not outranks(other, result) }

  last = everyone[everyone.size - 1]
  if everyone.size == 1 { return last }
  best = best_of(everyone[..everyone.size - 1])
  prove every other in everyone {
    if outranks(other, last) { outranks(other, best) or outranks(best, last) }
  } by {
    ranks_are_in_order(other, best, last)
  }

  if outranks(last, best) { last } else { best }
}

proof fn compare_places(one: Tally, other: Tally, everyone: [Tally]) {
  claim if outranks(one, other) {
    place_among(one, everyone) + Int(everyone.has(one)) <= place_among(other, everyone)
  } else {
    place_among(one, everyone) >= place_among(other, everyone)
  }

  if everyone.last() is some(last) {
    compare_places(one, other, everyone[..everyone.size - 1])
    ranks_are_in_order(last, one, other)
    ranks_are_in_order(last, other, one)
  }
}
