fn players_with(games: [Int]) -> Map<Text, Int> {
  var played = Map<Text, Int>()
  for i, count in games { played["p{i}"] = count }
  played
}

test "a proposal orders the seats and breaks ties, but can't seat someone who has played more" {
  drawn = seat(players_with([2, 1, 1, 0, 1, 1]), ["North", "South"], ["p0", "p5", "p4", "p1"])
  expect drawn.seated() == ["p5", "p4", "p1", "p3"]
  expect drawn.bench == ["p2", "p0"]
  expect drawn.games.map(game => game.court) == ["North"]
}

test "three players, or no court, make no game" {
  expect seat(players_with([0, 0, 0]), ["North"], []).games.is_empty()
  expect seat(players_with([0, 0, 0, 0]), [], []).games.is_empty()
}

test "everyone who is present is either seated or on the bench" (games: List<Int>) {
  played = players_with(games)
  drawn = seat(played, ["North", "South"], [])
  expect (drawn.seated() + drawn.bench).sorted() == played.keys().sorted()
}
