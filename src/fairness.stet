// What a fair round is, in terms of the saved rows alone. None of this runs. The draw and the
// store's check of it are each proved against it, so they can't agree on a mistake.
part proofs/fairness

import ./history { SavedRound }
import ./round { Round }
import ./seating
import ./state { State }

// How many games someone has been drawn in, leaving out those that were called off.
pub spec fn turns(db: State, mixer_id: Str, player_id: Text) -> Int {
  db.round_rows(mixer_id).sum(((key, drawn)) => turns_in_round(db, key, drawn, player_id))
}

spec fn turns_in_round(db: State, key: (Text, Text), drawn: Round, player_id: Text) -> Int {
  range_list(0, drawn.games.size).sum(position => {
    is_called_off = db.is_called_off(key.0, key.1, position)
    if is_called_off { 0 } else { history.seats_in([drawn.games[position]], player_id) }
  })
}

// No present player sits out while someone who has played more is seated.
pub spec fn seats_least_played(db: State, mixer_id: Str, drawn: Round) -> Bool {
  every waiting: Text {
    if db.is_present(mixer_id, waiting) and not drawn.seated().has(waiting) {
      every id in drawn.seated() { turns(db, mixer_id, id) <= turns(db, mixer_id, waiting) }
    }
  }
}

pub spec fn seats_only_present(db: State, mixer_id: Str, drawn: Round) -> Bool {
  every id in drawn.seated() { db.is_present(mixer_id, id) }
}

pub spec fn headcount(db: State, mixer_id: Str) -> Int { present_ids(db, mixer_id).size }

spec fn present_ids(db: State, mixer_id: Str) -> [Text] {
  db.players.entries().filter(row => row.0.0 == mixer_id and row.1 is :present).map(row => row.0.1)
}

// It takes the open courts in order, for as long as there are four players to put on one.
pub spec fn fills_courts(db: State, mixer_id: Str, drawn: Round) -> Bool {
  found = db.mixer_row(mixer_id) else return false
  open = found.courts.filter(court => court.is_open)
  drawn.games.size == min(open.size, headcount(db, mixer_id) / 4)
    and every i, game in drawn.games { game.court == open[i].name }
}
