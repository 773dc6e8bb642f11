// Someone who has been playing as a guest makes an account, and keeps their games.
import calls
import server/backend { User }
import ./access
import ./guest { Pin }
import ./mixer { Attendance }
import ./pins { Refused, has_counted_try, opens, try_pin }
import ./requests
import ./state { State }

// The user and the guest become one player, who has the guest's id and the user's name.
export mutation take_over(
  user: User,
  edit db: State,
  mixer_id: Text,
  guest_id: Text,
  pin: Pin,
) -> Refused? {
  spec is_right = old opens(db, mixer_id, guest_id, pin)
  claim succeeds == old may_try_takeover(db, user.id, mixer_id, guest_id)
  claim if succeeds {
    (result is none) == is_right
      and db.takeovers.row((mixer_id, user.id)) == (if is_right { some(guest_id) } else { none })
  }

  claim if succeeds { has_counted_try(old db, db, mixer_id, guest_id, is_right) }
  claim if succeeds and is_right {
    every typed: Pin { not opens(db, mixer_id, guest_id, typed) }
  }

  // Someone who was in line for a game, under either name, still is, and only once. No guest
  // is given an account's id, but the prover can't know that.
  spec was_present = old db.is_present(mixer_id, user.id) or old db.is_present(mixer_id, guest_id)
  claim if succeeds and is_right and guest_id != user.id {
    db.players.row((mixer_id, guest_id))
        == (if was_present { Attendance.present } else { Attendance.resting })
      and not db.players.has((mixer_id, user.id))
  }

  viewer = access.viewer(db, user, mixer_id)
  if access.takeover_obstacle(db, viewer) is some(obstacle) { fail calls.invalid(obstacle.message) }
  _ = access.current_guest(db, viewer, guest_id)
  if try_pin(edit db, mixer_id, guest_id, pin) is some(refused) { return refused }

  own_key: (Text, Text) = (mixer_id, user.id)
  guest_key: (Text, Text) = (mixer_id, guest_id)
  attendance = db.players.get(own_key) else panic("only a player takes over a guest")
  if attendance is :present { db.players.put(guest_key, :present) }
  db.players.remove(own_key)
  db.codes_given.remove(own_key)
  db.takeovers.put(own_key, guest_id)
  _ = db.guests.update(guest_key, row => { row.taken_over_by = user.id })
  db.pins.remove(guest_key)
  requests.follow_takeover(edit db, mixer_id, user.id, guest_id)
  none
}

// ## What the claims mean

spec fn may_try_takeover(db: State, user_id: Str, mixer_id: Str, guest_id: Str) -> Bool {
  db.mixer_row(mixer_id) is some(found)
    and not found.is_finished
    and db.is_current_guest(mixer_id, guest_id)
    and db.players.has((mixer_id, user_id))
    and not db.takeovers.has((mixer_id, user_id))
    and db.never_drew(mixer_id, user_id)
}
