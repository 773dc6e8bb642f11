// Every call about one mixer, for the proofs that have to cover them all. Nothing runs this code.
import calls { Edit, Seen }
import server/backend { Tx, User }
import ./courts
import ./draws
import ./forecast
import ./guest { Pin }
import ./guest_scores
import ./guests
import ./mixer { Attendance, CourtName, Details }
import ./mixers { NewCode }
import ./pins
import ./requests { ShownRequest }
import ./roster { PlayerKind }
import ./round { GameId }
import ./schedule { Status }
import ./scores
import ./scoring { Score }
import ./standings
import ./state { State, UserName }
import ./takeover

// Each export that takes a mixer's id, with its other arguments. Add a case for each new one.
pub type Call =
  | overview
  | players
  | rounds
  | current_round
  | next_round
  | standings
  | update(Edit<Details>)
  | set_finished(Bool)
  | delete
  | replace_code(Text)
  | add_court(CourtName)
  | set_court_open(name: Text, is_open: Bool)
  | remove_court(Text)
  | mark(player_id: Text, attendance: Attendance)
  | remove_player(player_id: Text, agreed_to: PlayerKind)
  | add_guest(name: UserName, pin: Pin)
  | removed_guest(UserName)
  | bring_back(guest_id: Text, pin: Pin)
  | set_pin(guest_id: Text, pin: Pin)
  | take_over(guest_id: Text, pin: Pin)
  | request
  | ask(first: Text, second: Text)
  | withdraw(Seen<ShownRequest>)
  | draw(Int)
  | take_back
  | report(replacing: Score?, score: Score)
  | confirm(Seen<Score>)
  | report_as_guest(guest_id: Text, replacing: Score?, score: Score, pin: Pin)
  | confirm_as_guest(guest_id: Text, seen: Seen<Score>, pin: Pin)
  | call_off(Seen<Status>)
  | reopen(Seen<Status>)
  | cancel_correction(Seen<Status>)

// `id` names the mixer, and the round and the game for the calls that take those.
pub fn make_call(edit db: State, edit tx: Tx, user: User, id: GameId, call: Call) {
  mixer_id = id.mixer_id
  match call {
    :overview => _ = mixers.one(user, db, mixer_id)
    :players => _ = roster.list(user, db, mixer_id)
    :rounds => _ = schedule.rounds(user, db, mixer_id)
    :current_round => _ = schedule.current(user, db, mixer_id)
    :next_round => _ = forecast.next_round(user, db, mixer_id)
    :standings => _ = standings.list(user, db, mixer_id)
    :update(change) => _ = mixers.update(user, edit db, mixer_id, change)
    :set_finished(is_finished) => mixers.set_finished(user, edit db, mixer_id, is_finished)
    :delete => mixers.delete(user, edit db, mixer_id)
    :replace_code(code) => NewCode { mixer_id, code }.save(user, edit db, edit tx)
    :add_court(name) => courts.add(user, edit db, mixer_id, name)
    :set_court_open(name, is_open) => courts.set_open(user, edit db, mixer_id, name, is_open)
    :remove_court(name) => courts.remove(user, edit db, mixer_id, name)
    :mark(player_id, attendance) => roster.mark(user, edit db, mixer_id, player_id, attendance)
    :remove_player(player_id, kind) => roster.remove(user, edit db, mixer_id, player_id, kind)
    :add_guest(name, pin) => guests.add(user, edit db, edit tx, mixer_id, name, pin)
    :removed_guest(name) => _ = guests.removed(user, db, mixer_id, name)
    :bring_back(guest_id, pin) => guests.bring_back(user, edit db, mixer_id, guest_id, pin)
    :set_pin(guest_id, pin) => pins.set_pin(user, edit db, mixer_id, guest_id, pin)
    :take_over(guest_id, pin) => _ = takeover.take_over(user, edit db, mixer_id, guest_id, pin)
    :request => _ = requests.waiting(user, db, mixer_id)
    :ask(first, second) => requests.ask(user, edit db, mixer_id, first, second)
    :withdraw(seen) => requests.withdraw(user, edit db, mixer_id, seen)
    :draw(number) => draws.draw(user, edit db, edit tx, mixer_id, number)
    :take_back => draws.take_back(user, edit db, mixer_id, id.round_id)
    :report(replacing, score) => scores.report(user, edit db, id, replacing, score)
    :confirm(seen) => scores.confirm(user, edit db, id, seen)
    :report_as_guest(guest_id, replacing, score, pin) =>
      _ = guest_scores.report(user, edit db, id, guest_id, replacing, score, pin)
    :confirm_as_guest(guest_id, seen, pin) =>
      _ = guest_scores.confirm(user, edit db, id, guest_id, seen, pin)
    :call_off(seen) => scores.call_off(user, edit db, id, seen)
    :reopen(seen) => scores.reopen(user, edit db, id, seen)
    :cancel_correction(seen) => scores.cancel_correction(user, edit db, id, seen)
  }
}
