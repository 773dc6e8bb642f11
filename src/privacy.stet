// Proves that a mixer's id gets an outsider nothing. Nothing calls this code.
import calls { CallError }
import server/backend { Tx, User }
import ./access
import ./mixer_calls { Call, make_call }
import ./round { GameId }
import ./state { State }

// Whatever is in the mixer, and whether or not it exists, an outsider gets the same refusal.
pub fn outsider_learns_nothing(
  edit db: State,
  edit tx: Tx,
  user: User,
  id: GameId,
  call: Call,
) -> ProofOnly<Bool> fails nothing {
  claim result

  before = copy db
  make_call(edit db, edit tx, user, id, call) catch refusal {
    same_for_all = calls.not_found("That mixer doesn't exist, or you aren't in it.")
    return proof_only(
      access.belongs(before, user.id, id.mixer_id)
        or (refusal is CallError(sent) and identical(sent, same_for_all))
    )
  }

  proof_only(access.belongs(before, user.id, id.mixer_id))
}
