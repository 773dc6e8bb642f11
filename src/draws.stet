// Drawing the next round, and taking one back.
import calls
import server/backend { Tx, User }
import ./access
import ./history { History }
import ./mixer { max_rounds }
import ./pairing
import ./seating
import ./state { State }

// Returns what stands in the way of a draw, if anything does.
pub fn obstacle(number: Int, present: Size, open_courts: Size) -> Text? {
  if number > max_rounds { return "A mixer can have up to {max_rounds} rounds." }
  if open_courts == 0 { return "No court is open." }
  if present < 4 {
    return "It takes four players who are present to make a game."
  }

  none
}

// `number` is the round that the organizer was offered, so a second device or a late request can't
// draw an extra one.
export mutation draw(user: User, edit db: State, edit tx: Tx, mixer_id: Text, number: Int) {
  courts = access.organizer(db, user, mixer_id).while_running().mixer.open_courts()
  (present, past) = (db.present_at(mixer_id), History(db.rounds_of(mixer_id)))
  if number != past.rounds + 1 {
    fail calls.invalid("The rounds have changed since you looked. Round {past.rounds + 1} is next.")
  }

  if obstacle(number, present.size, courts.size) is some(reason) { fail calls.invalid(reason) }
  proposal = pairing.propose(present, courts.size, past)
  db.rounds.insert((mixer_id, tx.new_id()), seating.seat(past.games_by(present), courts, proposal))
}

// This is for when someone arrives or leaves just after a draw.
export mutation take_back(user: User, edit db: State, mixer_id: Text, round_id: Text) {
  _ = access.organizer(db, user, mixer_id).while_running()
  rounds = db.rounds_of(mixer_id)
  if rounds.last()?.id != round_id {
    fail calls.invalid("That isn't the latest round any more, so it can't be taken back.")
  }

  if rounds[rounds.size - 1].has_score() {
    fail calls.invalid("That round already has a score, so it can't be taken back.")
  }

  db.remove_round(mixer_id, round_id)
}
