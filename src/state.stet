// What the server saves, and the rules that it follows. Rows are held in memory, and each change is
// synced to a log on disk before the reply is sent.
import server/members
import server/private_rows { Private }
import server/saved_state
import server/store
import ./guest { Guest, GuestStatus, PinHash, Takeover }
import ./history { SavedRound }
import ./join_code
import ./mixer { Attendance, Mixer }
import ./roles { Role }
import ./round { GameId, Round, Team, TeamRequest }
import ./saved_outcome { SavedOutcome }
import ./scoring { Outcome }
import ./store_rules

// A form shows the message that follows each `where`.
pub type UserName = Text
  where not it.is_blank() and it.char_count() <= 100, "Enter a name of up to 100 characters."

pub type State {
  // By user id. Show these to others, and not email addresses.
  pub names: store.Table<Text, UserName> = store.Table(),

  // By id, which is also the row's owner. A mixer says where people will be, so it's private.
  pub mixers: store.Table<Text, Private<Mixer>, store.InMemory, MixerIndexes> = store.Table(),

  // By mixer and player, who is a user or a guest.
  pub players: store.Table<(Text, Text), Attendance, store.InMemory, PlayerIndexes> = store.Table(),

  // The code that each player gave when they joined, under the same key. A rule sees only what's
  // saved, and not a call's arguments, so this is how it knows that they had one. Those who joined
  // before it was kept have no row.
  pub codes_given: store.Table<(Text, Text), Private<Text>> = store.Table(),

  // By mixer and id. A guest who is removed loses only their row in `players`.
  pub guests: store.Table<(Text, Text), Guest> = store.Table(),

  // Under the guest's key. Four digits are soon found from their hash, so that's private too.
  pub pins: store.Table<(Text, Text), Private<PinHash>> = store.Table(),

  // By mixer and user, the guest whom they took over. They play under that guest's id from then on,
  // so no round or score has to change.
  pub takeovers: store.Table<(Text, Text), Text, store.InMemory, TakeoverIndexes> = store.Table(),

  // By mixer and id. Later rounds have greater ids.
  pub rounds: store.Table<(Text, Text), Round> = store.Table(),

  // By `GameId.key`. A game that has no row is in play.
  pub outcomes: store.Table<(Text, Text, Int), SavedOutcome> = store.Table(),

  // By mixer, its latest request for a game together.
  pub requests: store.Table<Text, TeamRequest> = store.Table(),
}

pub data MixerIndexes { organizer: store.Index<Text>, code: store.Index<Text> }

pub MixerIndexes is store.Indexes<Text, Private<Mixer>> {
  fn add_keys(edit self, _id: Text, stored: Private<Mixer>) {
    @organizer.add(stored.read_for_index(@organizer).organizer_id)
    @code.add_unique(join_code.plain(stored.read_for_index(@code).code))
  }
}

pub data PlayerIndexes { user: store.Index<Text> }

pub PlayerIndexes is store.Indexes<(Text, Text), Attendance> {
  fn add_keys(edit self, key: (Text, Text), _attendance: Attendance) { @user.add(key.1) }
}

pub data TakeoverIndexes { user: store.Index<Text> }

pub TakeoverIndexes is store.Indexes<(Text, Text), Text> {
  fn add_keys(edit self, key: (Text, Text), _guest_id: Text) { @user.add(key.1) }
}

pub State is store.Tables

// How a claim looks inside a saved mixer. Code has to go through src/access.stet.
pub spec fn State.mixer_row(self, id: Str) -> Mixer? {
  stored = try @mixers.row(id)
  stored.read(private_rows.read_as(id))
}

pub fn State.put_mixer(edit self, id: Str, take row: Mixer) { @mixers.put(id, Private(id, row)) }

pub fn State.players_of(self, mixer_id: Str) -> Map<Text, Attendance> {
  claim every id: Text { result.get(id) == @players.row((mixer_id, id)) }

  var players = Map<Text, Attendance>()
  for row in @players.all().under(mixer_id) {
    invariant every id: Text {
      players.get(id)
        == if _rest.rows_left().has((mixer_id, id)) { none } else { @players.row((mixer_id, id)) }
    }

    players[row.key().1] = row.value()
  }

  players
}

// The id that a user has among a mixer's players, and in its rounds and scores.
pub fn State.player_id_of(self, mixer_id: Str, user_id: Str) -> Text {
  @takeovers.get((mixer_id, user_id)) else user_id
}

pub fn State.has_joined(self, mixer_id: Str, user_id: Str) -> Bool {
  @players.has((mixer_id, @player_id_of(mixer_id, user_id)))
}

pub fn State.guest_status(self, mixer_id: Str, player_id: Str) -> GuestStatus {
  found = @guests.get((mixer_id, player_id)) else return :never_a_guest
  if found.taken_over_by is some(user_id) {
    user_name = @names.get(user_id) else ""
    return :taken_over(Takeover { guest_name: found.name, user_id, user_name })
  }

  if @players.has((mixer_id, player_id)) { :current(found) } else { :removed(found) }
}

pub fn State.player_name(self, mixer_id: Str, player_id: Str) -> Text {
  if @names.get(player_id) is some(name) { return name }
  found = @guests.get((mixer_id, player_id)) else return ""
  user_id = found.taken_over_by else return found.name
  @names.get(user_id) else ""
}

pub fn State.present_at(self, mixer_id: Str) -> List<Text> {
  claim every id: Text { result.has(id) == @is_present(mixer_id, id) }
  claim result.all_distinct(id => id)

  @players_of(mixer_id).filter((_, attendance) => attendance is :present).keys()
}

pub fn State.outcome_of(self, id: GameId) -> Outcome {
  claim result == (@outcomes.row((id.mixer_id, id.round_id, id.position))?.outcome() else :in_play)

  saved = @outcomes.get(id.key()) else return :in_play
  saved.outcome()
}

pub fn State.put_outcome(edit self, id: GameId, take outcome: Outcome) {
  proved require outcome is not :called_off(none, _)

  @outcomes.put(id.key(), SavedOutcome(outcome))
}

pub fn State.has_waiting_report(self, mixer_id: Str) -> Bool {
  claim result != @nothing_waits(mixer_id)

  @outcomes.all().under(mixer_id).any(row => row.value().outcome().waiting_report() is not none)
}

pub fn State.rounds_of(self, mixer_id: Str) -> List<SavedRound> {
  claim @has_rounds(mixer_id, result)

  rows = @rounds.all().under(mixer_id).to_list()
  prove every row in rows { @round_rows(mixer_id).has(row) }
  prove every row in @round_rows(mixer_id) { rows.has(row) }
  prove rows.strictly_sorted((a, b) => a.0 < b.0)
  prove @round_rows(mixer_id).strictly_sorted((a, b) => a.0 < b.0)
  proof same_members_sorted(rows, @round_rows(mixer_id), (a, b) => a.0 < b.0)
  List.filled_by(rows.size, i => {
    ((_, id), drawn) = rows[i]
    outcomes = List.filled_by(drawn.games.size, position => @outcome_of(GameId {
      mixer_id,
      round_id: id,
      position,
    }))

    SavedRound { id, number: i + 1, drawn, outcomes }
  })
}

// Whether any of a mixer's rounds has this player, on a court or on the bench.
pub fn State.has_drawn(self, mixer_id: Str, player_id: Str) -> Bool {
  claim result != @never_drew(mixer_id, player_id)

  @rounds.all()
    .under(mixer_id)
    .values()
    .any(drawn => drawn.bench.has(player_id) or drawn.games.any(game => game.has(player_id)))
}

pub fn State.round_number(self, mixer_id: Str, round_id: Str) -> Int {
  @rounds.all().under(mixer_id).keys().count(key => key.1 <= round_id)
}

pub fn State.remove_round(edit self, mixer_id: Str, round_id: Str) {
  @rounds.remove((mixer_id, round_id))
  _ = @outcomes.remove_range(:under((mixer_id, round_id)))
}

// The two who are waiting for a game together.
pub fn State.requested_team(self, mixer_id: Str) -> Team? {
  found = try @requests.get(mixer_id)
  if found.met_in is none { found.team } else { none }
}

// ## What the rows say
// Claims use these, which read the tables themselves, to judge the functions above.

pub spec fn State.is_present(self, mixer_id: Str, player_id: Str) -> Bool {
  @players.row((mixer_id, player_id)) is some(:present)
}

// One who has been removed is still a guest, and one who has been taken over isn't.
pub spec fn State.is_guest(self, mixer_id: Str, player_id: Str) -> Bool {
  @guests.row((mixer_id, player_id)) is some(found) and found.taken_over_by is none
}

pub spec fn State.is_current_guest(self, mixer_id: Str, player_id: Str) -> Bool {
  @players.has((mixer_id, player_id)) and @is_guest(mixer_id, player_id)
}

pub spec fn State.is_called_off(self, mixer_id: Str, round_id: Str, position: Int) -> Bool {
  @outcomes.row((mixer_id, round_id, position)) is some(:called_off | :called_off_at(_, _))
}

// Whether none of a mixer's games, in any round, has a report that's waiting for confirmation.
pub spec fn State.nothing_waits(self, mixer_id: Str) -> Bool {
  every key, outcome in @outcomes.contents() {
    key.0 != mixer_id or outcome is not :reported(_) | :correcting(_, some(_))
  }
}

pub spec fn State.never_drew(self, mixer_id: Str, player_id: Str) -> Bool {
  every key, drawn in @rounds.contents() {
    key.0 != mixer_id
      or (not drawn.bench.has(player_id)
        and every game in drawn.games { not game.players().has(player_id) })
  }
}

// The earliest comes first.
pub spec fn State.round_rows(self, mixer_id: Str) -> [((Text, Text), Round)] {
  @rounds.entries().filter(row => row.0.0 == mixer_id)
}

// Whether these are all of a mixer's rounds, in order, and each game has its own outcome.
pub spec fn State.has_rounds(self, mixer_id: Str, rounds: [SavedRound]) -> Bool {
  rows = @round_rows(mixer_id)
  rounds.size == rows.size and every i, saved in rounds {
    saved.number == i + 1
      and saved.id == rows[i].0.1
      and saved.drawn == rows[i].1
      and every position, outcome in saved.outcomes {
        outcome == (@outcomes.row((mixer_id, saved.id, position))?.outcome() else :in_play)
      }
  }
}

// ## The store

pub const database = saved_state.Database<State>.new()

// Users sign in with an email address that they've shown is theirs. Their session is in a cookie.
pub const store_options: saved_state.Options = saved_state.Options {
  members: members.Options {
    token_transport: :cookie,
    names: :confirmed_emails,
    // So that an admin who leaves can be removed by another. Any admin can then demote or disable
    // the rest.
    top_role: Role.admin.rank(),
  },
}

pub State is saved_state.Stored {
  keeps_members = true
  keeps_jobs = true
  staff_role = Role.staff.rank()  // The lowest rank for an export that takes `Staff`.

  // This runs after every change, whichever mutation, job or sign-up made it. If a rule is broken,
  // nothing is saved. `stet prove` shows that no mutation breaks one that has a `proved require`.
  fn rules(before: State, after: State, edit tx: saved_state.Tx) {
    // A new table won't compile until it's listed here, as a reminder to give it rules.
    State {
      names: _,
      mixers: _,
      players: _,
      codes_given: _,
      guests: _,
      pins: _,
      takeovers: _,
      rounds: _,
      outcomes: _,
      requests: _,
    } = after

    tx.guard_rule(
      "only staff can set someone else's name",
      store_rules.names_are_own(before, after, tx.user_id) or tx.role >= Role.staff.rank(),
    )

    kept_mixers = tx.keeps_rule(
      "only its organizer changes a mixer",
      store_rules.organizer_edits_mixers(before, after, tx.user_id),
    )
    proved require kept_mixers

    kept_hosting = tx.keeps_rule(
      "nobody hosts more than their share of mixers",
      store_rules.hosting_is_limited(before, after, tx.user_id),
    )
    proved require kept_hosting

    kept_players = tx.keeps_rule(
      "people join by themselves, and only they or the organizer mark or remove them",
      store_rules.players_speak_for_themselves(before, after, tx.user_id),
    )
    proved require kept_players

    kept_codes = tx.keeps_rule(
      "joining takes the current code of a mixer that hasn't finished",
      store_rules.joining_takes_code(before, after),
    )
    proved require kept_codes

    kept_guests = tx.keeps_rule(
      "only the organizer adds a guest or gives one a PIN, and a new PIN shows",
      store_rules.organizer_keeps_guests(before, after, tx.user_id),
    )
    proved require kept_guests

    kept_wrong_pins = tx.keeps_rule(
      "only a new PIN unlocks one, and only that or a right try clears its wrong ones",
      store_rules.wrong_pins_are_kept(before, after),
    )
    proved require kept_wrong_pins

    kept_takeovers = tx.keeps_rule(
      "a player takes over one guest, with their PIN, and for good",
      store_rules.takeovers_take_pin(before, after, tx.user_id),
    )
    proved require kept_takeovers

    kept_games = tx.keeps_rule(
      "taking over a guest changes no round or score, and leaves one player",
      store_rules.takeovers_keep_games(before, after),
    )
    proved require kept_games

    kept_rounds = tx.keeps_rule(
      "only the organizer draws a round or takes it back, and nobody edits one",
      store_rules.organizer_draws_rounds(before, after, tx.user_id),
    )
    proved require kept_rounds

    kept_one_round = tx.keeps_rule(
      "a change draws or takes back only one of a mixer's rounds",
      store_rules.one_round_at_a_time(before, after),
    )
    proved require kept_one_round

    tx.guard_rule(
      "only a mixer's last round is drawn or taken back",
      store_rules.only_last_round_changes(before, after),
    )

    kept_one_seat = tx.keeps_rule(
      "nobody is seated twice in a round",
      store_rules.nobody_is_seated_twice(before, after),
    )
    proved require kept_one_seat

    kept_courts_full = tx.keeps_rule(
      "a round fills the open courts with present players",
      store_rules.courts_are_filled(before, after),
    )
    proved require kept_courts_full

    kept_turns = tx.keeps_rule(
      "no present player sits out while someone who has played more is seated",
      store_rules.least_played_are_seated(before, after),
    )
    proved require kept_turns

    tx.guard_rule("partners change every round", store_rules.partners_change(before, after))

    kept_reports = tx.keeps_rule(
      "only a game's players report its score, each in their own name",
      store_rules.players_report(before, after, tx.user_id),
    )
    proved require kept_reports

    kept_confirmations = tx.keeps_rule(
      "only an opponent of the reporter confirms a score",
      store_rules.opponents_confirm(before, after, tx.user_id),
    )
    proved require kept_confirmations

    kept_settled = tx.keeps_rule(
      "only the organizer calls off a game, reopens one or cancels a correction",
      store_rules.organizer_overrules(before, after, tx.user_id),
    )
    proved require kept_settled

    kept_scored = tx.keeps_rule(
      "a round that has a score isn't taken back",
      store_rules.scored_rounds_stay(before, after),
    )
    proved require kept_scored

    kept_confirmed = tx.keeps_rule(
      "a game that has a confirmed score always has one",
      store_rules.confirmed_scores_stay(before, after),
    )
    proved require kept_confirmed

    kept_reported = tx.keeps_rule(
      "calling off or reopening a game keeps its report",
      store_rules.reports_stay(before, after),
    )
    proved require kept_reported

    kept_played = tx.keeps_rule(
      "a mixer that has a round isn't deleted",
      store_rules.played_mixers_stay(before, after),
    )
    proved require kept_played

    kept_finishing = tx.keeps_rule(
      "a mixer doesn't finish while a report waits for confirmation",
      store_rules.finishing_waits_for_reports(before, after),
    )
    proved require kept_finishing

    kept_results = tx.keeps_rule(
      "a finished mixer's results don't change",
      store_rules.finished_results_stand(before, after),
    )
    proved require kept_results

    kept_draws = tx.keeps_rule(
      "every draw is counted, even if it's taken back",
      store_rules.draws_are_counted(before, after),
    )
    proved require kept_draws

    kept_called_off = tx.keeps_rule(
      "calling off is final from the next draw",
      store_rules.calling_off_becomes_final(before, after),
    )
    proved require kept_called_off

    kept_asking = tx.keeps_rule(
      "only the organizer makes or withdraws a request",
      store_rules.organizer_makes_requests(before, after, tx.user_id),
    )
    proved require kept_asking

    kept_drawn = tx.keeps_rule(
      "making or withdrawing a request changes no round or score",
      store_rules.requests_keep_games(before, after),
    )
    proved require kept_drawn

    kept_requested = tx.keeps_rule(
      "a request is for players of a running mixer, and goes when either does",
      store_rules.requests_name_players(before, after),
    )
    proved require kept_requested

    kept_meeting = tx.keeps_rule(
      "a request is done by a round that has its team, until that's taken back",
      store_rules.rounds_meet_requests(before, after),
    )
    proved require kept_meeting
  }
}
