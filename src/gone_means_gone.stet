// Proves that an organizer is never told that a current player has gone. Nothing calls this code.
import calls { CallError }
import server/backend { Tx, User }
import ./mixer_calls { Call, make_call }
import ./round { GameId }
import ./state { State }

pub fn organizer_is_told_who_has_gone(
  edit db: State,
  edit tx: Tx,
  user: User,
  id: GameId,
  call: Call,
) -> ProofOnly<Bool> fails nothing {
  claim result

  before = copy db
  make_call(edit db, edit tx, user, id, call) catch refusal {
    spec is_truthful = before.mixer_row(id.mixer_id)?.organizer_id != user.id
      or not (refusal is CallError(sent) and says_gone(sent))
      or names_someone_gone(before, id.mixer_id, call)

    // There are too many calls to search at once, so those that name someone go first.
    prove if call is :ask(_, _) { is_truthful }
    prove if call is :mark(_, _) | :remove_player(_, _) { is_truthful }
    prove if call is :set_pin(_, _) | :take_over(_, _) { is_truthful }
    prove if call is :report_as_guest(_, _, _, _) | :confirm_as_guest(_, _, _) { is_truthful }
    return proof_only(is_truthful)
  }

  proof_only(true)
}

spec fn says_gone(sent: CallError) -> Bool {
  identical(sent, calls.not_found("That player isn't in this mixer any more."))
    or identical(sent, calls.not_found("That guest isn't in this mixer any more."))
}

spec fn names_someone_gone(db: State, mixer_id: Str, call: Call) -> Bool {
  match call {
    :ask(first, second) => is_gone(db, mixer_id, first) or is_gone(db, mixer_id, second)
    :mark(id, _)
      | :remove_player(id, _)
      | :set_pin(id, _)
      | :take_over(id, _)
      | :report_as_guest(id, _, _, _)
      | :confirm_as_guest(id, _, _) => is_gone(db, mixer_id, id)
    else => false
  }
}

// After a takeover, the account's id and the guest's both stand for the one player.
spec fn is_gone(db: State, mixer_id: Str, id: Str) -> Bool {
  not db.players.has((mixer_id, db.takeovers.row((mixer_id, id)) else id))
}
