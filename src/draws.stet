// Drawing the next round, and taking one back.
import calls
import server/backend { Tx, User }
import ../share/limits { max_rounds }
import ./access
import ./fairness
import ./history { History }
import ./pairing
import ./round { Round, TeamRequest }
import ./seating
import ./state { State }

// Returns what stands in the way of a draw, if anything does.
pub fn obstacle(number: Int, present: Size, open_courts: Size) -> Text? {
  if number > max_rounds { return "A mixer can have up to {max_rounds} rounds." }
  if open_courts == 0 { return "No court is open." }
  if present < 4 {
    return "It takes four players who are present to make a game."
  }

  none
}

// `number` is the round that the organizer was offered, so a second device or a late call can't
// draw an extra one.
export mutation draw(user: User, edit db: State, edit tx: Tx, mixer_id: Text, number: Int) {
  claim succeeds == old may_draw(db, user.id, mixer_id, number)
  claim if succeeds {
    db.rounds.count_in(:under(mixer_id)) == old db.rounds.count_in(:under(mixer_id)) + 1
  }

  drawn = next_round(db, user, mixer_id, number)
  round_id = tx.new_id()
  if db.requested_team(mixer_id) is some(team) and drawn.has_team(team) {
    db.requests.put(mixer_id, TeamRequest { team, met_in: round_id })
  }

  db.rounds.insert((mixer_id, round_id), drawn)
}

pub spec fn may_draw(db: State, user_id: Str, mixer_id: Str, number: Int) -> Bool {
  db.mixer_row(mixer_id) is some(found)
    and found.organizer_id == user_id
    and not found.is_finished
    and found.courts.any(court => court.is_open)
    and fairness.headcount(db, mixer_id) >= 4
    and number == db.round_rows(mixer_id).size + 1
    and number <= 60
}

fn next_round(db: State, user: User, mixer_id: Str, number: Int) -> Round {
  claim succeeds == may_draw(db, user.id, mixer_id, number)
  claim if succeeds {
    seating.seats_nobody_twice(result)
      and fairness.seats_only_present(db, mixer_id, result)
      and fairness.seats_least_played(db, mixer_id, result)
      and fairness.fills_courts(db, mixer_id, result)
  }

  courts = access.organizer(db, user, mixer_id).while_running().mixer.open_courts()
  (present, rounds) = (db.present_at(mixer_id), db.rounds_of(mixer_id))
  past = History(rounds)
  proof fairness.counts_everyone(db, mixer_id, present)
  if number != past.rounds + 1 {
    fail calls.invalid("The rounds have changed since you looked. Round {past.rounds + 1} is next.")
  }

  if obstacle(number, present.size, courts.size) is some(reason) { fail calls.invalid(reason) }
  played = past.games_by(present)
  proposal = pairing.propose(present, courts.size, past, requested: db.requested_team(mixer_id))
  drawn = seating.seat(played, courts, proposal)
  proof fairness.rounds_give_turns(db, mixer_id, rounds)
  proof fairness.counts_decide(db, mixer_id, played, drawn)
  drawn
}

// This is for when someone arrives or leaves just after a draw.
export mutation take_back(user: User, edit db: State, mixer_id: Text, round_id: Text) {
  var saved = access.organizer(db, user, mixer_id).while_running().mixer
  if not is_latest(db, mixer_id, round_id) {
    fail calls.invalid("That isn't the latest round any more, so it can't be taken back.")
  }

  rows = db.outcomes.all().under((mixer_id, round_id)).values()
  if rows.any(row => (copy row).outcome().has_score()) {
    fail calls.invalid("That round already has a score, so it can't be taken back.")
  }

  db.remove_round(mixer_id, round_id)
  saved.rounds_taken_back += 1
  db.put_mixer(mixer_id, saved)
  if db.requests.get(mixer_id) is some(found) and found.met_in == round_id {
    db.requests.put(mixer_id, TeamRequest { team: found.team })
  }
}

fn is_latest(db: State, mixer_id: Str, round_id: Str) -> Bool {
  claim if result { db.rounds.has((mixer_id, round_id)) }

  db.rounds.all().under(mixer_id).keys().last()?.1 == round_id
}
