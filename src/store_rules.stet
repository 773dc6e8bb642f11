// The tests behind `State.rules`. Each is given the State before and after a change, and says
// whether the change kept one rule.
import server/private_rows { Private }
import ./fairness
import ./history { SavedRound }
import ./join_code
import ./mixer { Mixer, max_hosted }
import ./round { Game, Round }
import ./saved_outcome { SavedOutcome }
import ./scoring { Agreement, Report }
import ./seating
import ./state { State }

pub fn names_are_own(before: State, after: State, user_id: Str) -> Bool {
  after.names.all_changes(before.names, (id, _, _) => id == user_id)
}

pub fn organizer_edits_mixers(before: State, after: State, user_id: Str) -> Bool {
  after.mixers.all_changes(before.mixers, (id, old_row, new_row) => {
    (old_row is none or organizes(before, id, user_id))
      and (new_row is none or organizes(after, id, user_id))
  })
}

// Someone who is already over the limit can still run the mixers that they have.
pub fn hosting_is_limited(before: State, after: State, user_id: Str) -> Bool {
  after.mixers.all_changes(before.mixers, (_, old_row, _) => {
    old_row is not none or after.mixers.count_by(it => it.organizer, user_id) <= max_hosted
  })
}

pub fn players_speak_for_themselves(before: State, after: State, user_id: Str) -> Bool {
  after.players.all_changes(before.players, ((mixer_id, player_id), old_row, new_row) => {
    player_id == after.player_id_of(mixer_id, user_id)
      or (player_id == user_id and new_row is none)
      or (organizes(before, mixer_id, user_id)
        and (old_row is not none or is_guest(after, mixer_id, player_id)))
  })
}

// A player's code goes when they do, so that it can't be used to bring them back. A guest needs
// none.
pub fn joining_takes_code(before: State, after: State) -> Bool {
  after.players.all_changes(before.players, (key, old_row, new_row) => {
    if new_row is none { return not after.codes_given.has(key) }
    if old_row is not none { return true }
    found = saved_mixer(before, key.0) else return false
    not found.is_finished
      and (is_guest(after, key.0, key.1) or code_given(after, key) == join_code.plain(found.code))
  })
}

fn code_given(db: State, key: (Text, Text)) -> Text? {
  stored = try db.codes_given.get(key)
  stored.read(private_rows.read_as(key.1))
}

// ## Guests

pub fn organizer_keeps_guests(before: State, after: State, user_id: Str) -> Bool {
  after.guests.all_changes(before.guests, ((mixer_id, _), old_row, new_row) => {
    is_only_used = old_row is some(was)
      and new_row is some(now)
      and now.name == was.name
      and now.pin_changes == was.pin_changes
    is_only_used
      or (organizes(before, mixer_id, user_id)
        and (new_row is not none or not after.mixers.has(mixer_id)))
  })
    and after.pins.all_changes(before.pins, (key, _, new_row) => {
      if new_row is none { return not is_guest(after, key.0, key.1) }
      organizes(before, key.0, user_id)
        and (not before.guests.has(key) or has_new_pin(before, after, key))
    })
}

fn has_new_pin(before: State, after: State, key: (Text, Text)) -> Bool {
  before.guests.get(key) is some(was)
    and after.guests.get(key) is some(now)
    and now.pin_changes > was.pin_changes
}

pub fn wrong_pins_are_kept(before: State, after: State) -> Bool {
  after.guests.all_changes(before.guests, (key, old_row, new_row) => {
    was = old_row else return true
    now = new_row else return true
    now.wrong_in_a_row >= was.wrong_in_a_row
      or gave_pin(before, after, key)
      or has_new_pin(before, after, key)
  })
}

// The guest's row and the takeover's name each other, and neither changes again.
pub fn takeovers_take_pin(before: State, after: State, user_id: Str) -> Bool {
  after.takeovers.all_changes(before.takeovers, (key, old_row, new_row) => {
    guest_id = new_row else return not after.mixers.has(key.0)
    old_row is none
      and key.1 == user_id
      and before.players.has(key)
      and not is_finished(before, key.0)
      and gave_pin(before, after, (key.0, guest_id))
      and after.guests.get((key.0, guest_id))?.taken_over_by == user_id
  })
    and after.guests.all_changes(before.guests, ((mixer_id, guest_id), old_row, new_row) => {
      now = new_row else return true
      now.taken_over_by == old_row?.taken_over_by
        or (not before.takeovers.has((mixer_id, user_id))
          and after.takeovers.get((mixer_id, user_id)) == guest_id)
    })
}

// The user's own id is in none of the rounds, and with no row in `players` it's never drawn.
pub fn takeovers_keep_games(before: State, after: State) -> Bool {
  after.takeovers.all_changes(before.takeovers, (key, _, new_row) => {
    new_row is none
      or (after.rounds.all_changes(before.rounds, (_, _, _) => false)
        and after.outcomes.all_changes(before.outcomes, (_, _, _) => false)
        and not before.has_drawn(key.0, key.1)
        and not after.players.has(key))
  })
}

// A rule can't see the PIN that was typed, so it goes by the count of right tries. The guest has to
// be in the mixer, and their PIN can't be locked.
fn gave_pin(before: State, after: State, key: (Text, Text)) -> Bool {
  before.players.has(key)
    and before.guests.get(key) is some(was)
    and was.taken_over_by is none
    and was.wrong_in_a_row < 5
    and after.guests.get(key) is some(now)
    and now.right_tries > was.right_tries
}

// ## Rounds

pub fn organizer_draws_rounds(before: State, after: State, user_id: Str) -> Bool {
  after.rounds.all_changes(before.rounds, ((mixer_id, _), old_row, new_row) => {
    organizes(before, mixer_id, user_id) and (old_row is none or new_row is none)
  })
}

// The rules below judge a new round by those that were there before the change. These two see that
// those are just the rounds that it follows.
pub fn one_round_at_a_time(before: State, after: State) -> Bool {
  after.rounds.all_changes(before.rounds, ((mixer_id, _), _, new_row) => {
    growth = after.rounds.count_under(mixer_id) - before.rounds.count_under(mixer_id)
    growth == if new_row is none { -1 } else { 1 }
  })
}

pub fn only_last_round_changes(before: State, after: State) -> Bool {
  after.rounds.all_changes(before.rounds, (key, _, _) => {
    after.rounds.all().under(key.0).keys().all(other => other <= key)
  })
}

pub fn nobody_is_seated_twice(before: State, after: State) -> Bool {
  after.rounds.all_changes(before.rounds, (_, _, new_row) => {
    drawn = new_row else return true
    seating.seats_nobody_twice(drawn)
  })
}

pub fn least_played_are_seated(before: State, after: State) -> Bool {
  after.rounds.all_changes(before.rounds, ((mixer_id, _), _, new_row) => {
    drawn = new_row else return true
    seats_least_played(before, mixer_id, drawn)
  })
}

fn seats_least_played(db: State, mixer_id: Str, drawn: Round) -> Bool {
  claim if fairness.seats_only_present(db, mixer_id, drawn) {
    result == fairness.seats_least_played(db, mixer_id, drawn)
  }

  played = games_played(db, mixer_id)
  proof fairness.counts_decide(db, mixer_id, played, drawn)
  seating.seats_least_played(drawn, played)
}

pub fn courts_are_filled(before: State, after: State) -> Bool {
  after.rounds.all_changes(before.rounds, ((mixer_id, _), _, new_row) => {
    drawn = new_row else return true
    fills_courts(before, mixer_id, drawn)
  })
}

fn fills_courts(db: State, mixer_id: Str, drawn: Round) -> Bool {
  claim if seating.seats_nobody_twice(drawn) {
    result
      == (fairness.seats_only_present(db, mixer_id, drawn)
        and fairness.fills_courts(db, mixer_id, drawn))
  }

  found = saved_mixer(db, mixer_id) else return false
  played = games_played(db, mixer_id)
  proof fairness.counts_decide(db, mixer_id, played, drawn)
  seating.seats_only_present(drawn, played)
    and seating.fills_courts(drawn, played, found.open_courts())
}

pub fn partners_change(before: State, after: State) -> Bool {
  after.rounds.all_changes(before.rounds, ((mixer_id, _), _, new_row) => {
    drawn = new_row else return true
    earlier = before.rounds_of(mixer_id)
    last_teams = earlier.last()?.drawn.teams() else return true
    drawn.teams()
      .all(team => not last_teams.any(last => last.has(team.first) and last.has(team.second)))
  })
}

// Each present player's number of games. The draw has a count of its own, which this checks.
fn games_played(db: State, mixer_id: Str) -> Map<Text, Int> {
  claim fairness.has_counts(db, mixer_id, result)

  var played = Map.of(db.present_at(mixer_id), id => (id, 0))
  rounds = db.rounds_of(mixer_id)
  for done, saved in rounds {
    invariant every id: Text { played.has(id) == db.is_present(mixer_id, id) }
    invariant every id, games in played { games == history.turns_in(rounds[..done], id) }

    count_round(edit played, saved)
  }

  proof fairness.rounds_give_turns(db, mixer_id, rounds)
  played
}

fn count_round(edit played: Map<Text, Int>, saved: SavedRound) {
  claim has_counted(old played, played, history.games_not_called_off(saved, saved.drawn.games.size))

  for position, game in saved.drawn.games {
    invariant has_counted(old played, played, history.games_not_called_off(saved, position))

    if saved.outcomes[position] is not :called_off(_, _) { count_game(edit played, game) }
  }
}

fn count_game(edit played: Map<Text, Int>, game: Game) {
  claim has_counted(old played, played, [game])

  for id in game.players() {
    if edit played.get(id) is some(games) { games += 1 }
  }
}

spec fn has_counted(before: Map<Text, Int>, after: Map<Text, Int>, games: [Game]) -> Bool {
  (every id: Text { after.has(id) == before.has(id) }) and every id, count in after {
    count == (before.get(id) else 0) + history.seats_in(games, id)
  }
}

// ## Scores

pub fn players_report(before: State, after: State, user_id: Str) -> Bool {
  after.outcomes.all_changes(before.outcomes, (key, old_row, new_row) => {
    report = unconfirmed(new_row) else return true
    unconfirmed(old_row) == report
      or (game_at(before, key) is some(game)
        and game.has(report.reporter)
        and may_sign(before, after, key.0, game, report.reporter, report.phone, user_id))
  })
}

pub fn reports_stay(before: State, after: State) -> Bool {
  after.outcomes.all_changes(before.outcomes, (_, old_row, new_row) => match old_row {
    some(:reported(report)) => unconfirmed(new_row) == report
      or new_row is some(:reported(_) | :confirmed(_, _) | :confirmed_by_guest(_))
    some(:called_off_at(_, some(report))) => unconfirmed(new_row) == report
    else => true
  })
}

pub fn opponents_confirm(before: State, after: State, user_id: Str) -> Bool {
  after.outcomes.all_changes(before.outcomes, (key, old_row, new_row) => {
    agreed = counting(new_row) else return true
    counting(old_row) == agreed or is_confirmation(before, after, key, old_row, new_row, user_id)
  })
}

// What's confirmed is just what had been reported, and its confirmer is across the net from whoever
// reported it. A correction remembers the score that it replaces.
fn is_confirmation(
  before: State,
  after: State,
  key: (Text, Text, Int),
  old_row: SavedOutcome?,
  new_row: SavedOutcome?,
  user_id: Str,
) -> Bool {
  report = waiting(old_row) else return false
  agreed = counting(new_row) else return false
  new_row is not some(:correcting(_, _))
    and agreed.report == report
    and agreed.replaced == counting(old_row)?.report
    and game_at(before, key) is some(game)
    and game.opposes(report.reporter, agreed.confirmer)
    and may_sign(before, after, key.0, game, agreed.confirmer, agreed.phone, user_id)
}

// Whether the caller may report or confirm in this player's name. That's their own, or else a
// guest's who has just typed their PIN, and isn't across the net from them.
fn may_sign(
  before: State,
  after: State,
  mixer_id: Str,
  game: Game,
  player_id: Str,
  phone: Text?,
  user_id: Str,
) -> Bool {
  own_id = before.player_id_of(mixer_id, user_id)
  if phone is none { return player_id == own_id }
  phone == user_id
    and not game.opposes(player_id, own_id)
    and gave_pin(before, after, (mixer_id, player_id))
}

pub fn confirmed_scores_stay(before: State, after: State) -> Bool {
  after.outcomes.all_changes(before.outcomes, (_, old_row, new_row) => {
    counting(old_row) is none or counting(new_row) is not none
  })
}

pub fn organizer_overrules(before: State, after: State, user_id: Str) -> Bool {
  after.outcomes.all_changes(before.outcomes, (key, old_row, new_row) => {
    was_open = old_row is none | some(:in_play | :reported(_) | :correcting(_, _))
    (was_open and waiting(new_row) is not none)
      or is_confirmation(before, after, key, old_row, new_row, user_id)
      or organizes(before, key.0, user_id)
  })
}

pub fn scored_rounds_stay(before: State, after: State) -> Bool {
  after.rounds.all_changes(before.rounds, ((mixer_id, round_id), old_row, new_row) => {
    if new_row is not none { return true }
    drawn = old_row else return true
    List
      .filled_by(drawn.games.size, position => before.outcomes.get((mixer_id, round_id, position)))
      .all(outcome => outcome is none | some(:in_play | :called_off | :called_off_at(_, none)))
  })
}

pub fn played_mixers_stay(before: State, after: State) -> Bool {
  after.mixers.all_changes(
    before.mixers,
    (id, _, new_row) => new_row is not none or before.rounds.count_under(id) == 0,
  )
}

// ## Calling off

// A mixer's count of draws goes up with each one, and never comes down.
pub fn draws_are_counted(before: State, after: State) -> Bool {
  after.rounds.all_changes(before.rounds, ((mixer_id, _), _, new_row) => {
    draws_made(after, mixer_id) == draws_made(before, mixer_id) + Int(new_row is not none)
  })
    and after.mixers.all_changes(before.mixers, (id, _, new_row) => {
      new_row is none or draws_made(after, id) >= draws_made(before, id)
    })
}

// A game is called off at the current count, and once that has gone up, it only goes with its
// round.
pub fn calling_off_becomes_final(before: State, after: State) -> Bool {
  after.outcomes.all_changes(before.outcomes, ((mixer_id, round_id, _), old_row, new_row) => {
    if new_row is some(:called_off_at(draws, _)) and draws != draws_made(before, mixer_id) {
      return false
    }

    draws_then = match old_row {
      some(:called_off_at(draws, _)) => draws
      some(:called_off) => before.round_number(mixer_id, round_id)
      else => return true
    }

    draws_then >= draws_made(after, mixer_id) or not after.rounds.has((mixer_id, round_id))
  })
}

fn draws_made(db: State, mixer_id: Str) -> Int {
  db.rounds.count_under(mixer_id) + (saved_mixer(db, mixer_id)?.rounds_taken_back else 0)
}

// ## Requests

// Anyone else changes a request only by being in it, and leaving or taking over a guest.
pub fn organizer_makes_requests(before: State, after: State, user_id: Str) -> Bool {
  after.requests.all_changes(before.requests, (mixer_id, old_row, new_row) => {
    if organizes(before, mixer_id, user_id) { return true }
    was = old_row else return false
    (old_id, new_id) =
      (before.player_id_of(mixer_id, user_id), after.player_id_of(mixer_id, user_id))
    if not was.team.has(old_id) or after.players.has((mixer_id, old_id)) { return false }
    now = new_row else return was.team.has(new_id)
    partner = if was.team.first == old_id { was.team.second } else { was.team.first }
    now.team.has(new_id) and now.team.has(partner) and now.met_in == was.met_in
  })
}

// Drawing a round or taking one back changes a request too, as `rounds_meet_requests` says.
pub fn requests_keep_games(before: State, after: State) -> Bool {
  after.requests.all_changes(before.requests, (mixer_id, old_row, new_row) => {
    is_by_round = old_row?.team == new_row?.team
      and after.rounds.count_under(mixer_id) != before.rounds.count_under(mixer_id)
    is_by_round
      or (after.rounds.all_changes(before.rounds, (_, _, _) => false)
        and after.outcomes.all_changes(before.outcomes, (_, _, _) => false))
  })
}

pub fn requests_name_players(before: State, after: State) -> Bool {
  after.requests.all_changes(before.requests, (mixer_id, old_row, new_row) => {
    now = new_row else return true
    not is_finished(before, mixer_id)
      and now.team.players()
        .all(id => after.players.has((mixer_id, id)) or old_row?.team.has(id) == true)
  })
    and after.players.all_changes(before.players, ((mixer_id, id), _, new_row) => {
      new_row is not none or after.requests.get(mixer_id)?.team.has(id) != true
    })
}

pub fn rounds_meet_requests(before: State, after: State) -> Bool {
  after.rounds.all_changes(before.rounds, ((mixer_id, round_id), _, new_row) => {
    was = before.requests.get(mixer_id) else return true
    now = after.requests.get(mixer_id) else return false
    match new_row {
      some(drawn) if was.met_in is none and drawn.has_team(was.team) => now.met_in == round_id
      none if was.met_in == round_id => now.met_in is none
      else => now.met_in == was.met_in
    }
  })
    and after.requests.all_changes(before.requests, (mixer_id, old_row, new_row) => {
      round_id = new_row?.met_in else return true
      old_row?.met_in == round_id
        or (after.rounds.has((mixer_id, round_id)) and not before.rounds.has((mixer_id, round_id)))
    })
}

// ## Finishing

pub fn finishing_waits_for_reports(before: State, after: State) -> Bool {
  after.mixers.all_changes(before.mixers, (id, _, _) => {
    is_finished(before, id) or not is_finished(after, id) or nothing_waits(after, id)
  })
}

fn nothing_waits(db: State, mixer_id: Str) -> Bool {
  claim result == db.nothing_waits(mixer_id)

  db.outcomes.all().under(mixer_id).values().all(outcome => waiting(outcome) is none)
}

pub fn finished_results_stand(before: State, after: State) -> Bool {
  after.rounds.all_changes(before.rounds, (key, _, _) => not is_finished(before, key.0))
    and after.outcomes.all_changes(before.outcomes, (key, _, _) => not is_finished(before, key.0))
    and after.mixers.all_changes(before.mixers, (id, _, _) => {
      not is_finished(before, id) or minimum_games(before, id) == minimum_games(after, id)
    })
}

fn is_finished(db: State, mixer_id: Str) -> Bool {
  saved_mixer(db, mixer_id) is some(found) and found.is_finished
}

fn minimum_games(db: State, mixer_id: Str) -> Int? {
  saved_mixer(db, mixer_id)?.details.minimum_games
}

// ## Helpers

// The rules read a saved outcome for themselves, so that they don't share a slip with
// saved_outcome.stet or scoring.stet.
fn counting(row: SavedOutcome?) -> Agreement? {
  match try row {
    :confirmed(report, confirmer) => Agreement { report, confirmer, replaced: none }
    :corrected(report, confirmer, replaced) => Agreement { report, confirmer, replaced }
    :correcting(standing, _) | :confirmed_by_guest(standing) => standing
    else => none
  }
}

fn waiting(row: SavedOutcome?) -> Report? {
  if row is some(:reported(report) | :correcting(_, some(report))) { report } else { none }
}

fn unconfirmed(row: SavedOutcome?) -> Report? {
  if row is some(:called_off_at(_, report)) { report } else { waiting(row) }
}

// So they also show that each saved shape means the same to the rest of the program.
pub proof fn outcomes_are_read_alike(row: SavedOutcome) {
  claim row.outcome().agreement() == counting(row)
  claim row.outcome().waiting_report() == waiting(row)
  claim row.outcome().unconfirmed_report() == unconfirmed(row)
  claim row.outcome().is_open() == (row is :in_play | :reported(_) | :correcting(_, _))
}

// The rules tell a guest for themselves too, and don't ask `State.guest_status`.
fn is_guest(db: State, mixer_id: Str, player_id: Str) -> Bool {
  db.guests.get((mixer_id, player_id)) is some(found) and found.taken_over_by is none
}

fn game_at(db: State, key: (Text, Text, Int)) -> Game? {
  (mixer_id, round_id, position) = key
  drawn = try db.rounds.get((mixer_id, round_id))
  drawn.games.get(position)
}

fn organizes(db: State, mixer_id: Str, user_id: Str) -> Bool {
  saved_mixer(db, mixer_id) is some(found) and found.organizer_id == user_id
}

fn saved_mixer(db: State, id: Str) -> Mixer? {
  stored = try db.mixers.get(id)
  stored.read(private_rows.read_as(id))
}
