// The steps from what the code reads and counts to what fairness.stet says of the rows.
part of fairness

// Whether `played` has just those who are present, each with their number of games.
pub spec fn has_counts(db: State, mixer_id: Str, played: Map<Text, Int>) -> Bool {
  (every id: Text { played.has(id) == db.is_present(mixer_id, id) })
    and every id, games in played { games == turns(db, mixer_id, id) }
}

pub proof fn counts_everyone(db: State, mixer_id: Str, present: [Text]) {
  require present.all_distinct(id => id),
    every id: Text { present.has(id) == db.is_present(mixer_id, id) }
  claim present.size == headcount(db, mixer_id)

  spec ids = present_ids(db, mixer_id)
  prove ids.all_distinct(id => id)
  prove every id in ids { present.has(id) }
  prove every id in present { ids.has(id) } by {
    spec key: (Text, Text) = (mixer_id, id)
    prove db.players.row(key) is not none
    prove any row in db.players.entries() { row.0 == key }
    if db.players.entries().first_where(row => row.0 == key) is some(row) {
      prove row.1 is :present
      prove db.players.entries().filter(it => it.0.0 == mixer_id and it.1 is :present).has(row)
    }
  }

  pigeonhole(ids, id => id, present)
  pigeonhole(present, id => id, ids)
}

pub proof fn rounds_give_turns(db: State, mixer_id: Str, rounds: [SavedRound]) {
  require db.has_rounds(mixer_id, rounds)
  claim every id: Text { history.turns_in(rounds, id) == turns(db, mixer_id, id) } by {
    first_rounds_give_turns(db, mixer_id, rounds, rounds.size, id)
  }
}

proof fn first_rounds_give_turns(
  db: State,
  mixer_id: Str,
  rounds: [SavedRound],
  count: Int,
  id: Text,
) {
  require db.has_rounds(mixer_id, rounds), 0 <= count <= rounds.size
  claim history.turns_in(rounds[..count], id)
    == db.round_rows(mixer_id)[..count].sum(((key, drawn)) => turns_in_round(db, key, drawn, id))

  if count > 0 {
    first_rounds_give_turns(db, mixer_id, rounds, count - 1, id)
    saved = rounds[count - 1]
    (key, drawn) = db.round_rows(mixer_id)[count - 1]
    prove key.0 == mixer_id
    first_games_give_turns(db, key, saved, drawn.games.size, id)
  }
}

proof fn first_games_give_turns(
  db: State,
  key: (Text, Text),
  saved: SavedRound,
  count: Int,
  id: Text,
) {
  require 0 <= count <= saved.outcomes.size
  require every position, outcome in saved.outcomes {
    outcome == (db.outcomes.row((key.0, key.1, position))?.outcome() else :in_play)
  }

  claim history.seats_in(history.games_not_called_off(saved, count), id)
    == range_list(0, count).sum(position => {
      is_called_off = db.is_called_off(key.0, key.1, position)
      if is_called_off { 0 } else { history.seats_in([saved.drawn.games[position]], id) }
    })

  if count > 0 { first_games_give_turns(db, key, saved, count - 1, id) }
}

// With the right counts, seating.stet's tests of a round say the same as the rows do.
pub proof fn counts_decide(db: State, mixer_id: Str, played: Map<Text, Int>, drawn: Round) {
  require has_counts(db, mixer_id, played)
  claim seating.seats_only_present(drawn, played) == seats_only_present(db, mixer_id, drawn)
  claim if seats_only_present(db, mixer_id, drawn) {
    seating.seats_least_played(drawn, played) == seats_least_played(db, mixer_id, drawn)
  }

  claim if db.mixer_row(mixer_id) is some(found)
      and seating.seats_nobody_twice(drawn)
      and seats_only_present(db, mixer_id, drawn) {
    seating.fills_courts(drawn, played, found.open_courts()) == fills_courts(db, mixer_id, drawn)
  }

  claim played.size == headcount(db, mixer_id)

  counts_everyone(db, mixer_id, played.keys())
  if seating.seats_nobody_twice(drawn) and seats_only_present(db, mixer_id, drawn) {
    pigeonhole(drawn.seated(), id => id, played.keys())
  }
}
