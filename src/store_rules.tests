// These tests break each rule on purpose. The mutations never do, so nothing else would notice if a
// rule were weakened or removed.
import server/saved_state
import ./club { friday }
import ./guest { Guest, Pin }
import ./mixer { Court }
import ./roles { Role }
import ./round { Game, Round, Team, TeamRequest }
import ./scoring { Score }

// Olga organizes the mixer "m", where five players are present.
fn sample_state() -> State {
  var sample = State {}
  sample.put_mixer("m", mixer_of("olga"))
  for id in ["ann", "bo", "cy", "di", "ed"] { sample.players.put(("m", id), :present) }
  sample
}

fn mixer_of(organizer_id: Str) -> Mixer {
  Mixer {
    organizer_id,
    code: organizer_id,
    details: friday(),
    courts: [Court { name: "North" }, Court { name: "South" }],
  }
}

// Returns the name of the rule that stops `user_id` from making this edit, if there is one.
fn broken_rule(before: State, user_id: Str, role: Int = 0, make_edit: fn(edit State)) -> Text? {
  var after = copy before, tx = saved_state.fake_tx(user_id, Moment.epoch(), role)
  make_edit(edit after)
  saved_state.run_rules(before, after, edit tx)
  tx.broken_rule.map(rule => "{rule.text()}")
}

test "only staff can set someone else's name" {
  expect broken_rule(State {}, "ann", db => db.names.put("ann", "Ann")) is none
  expect broken_rule(State {}, "bo", Role.staff.rank(), db => db.names.put("ann", "Ann")) is none
  expect broken_rule(State {}, "bo", db => db.names.put("ann", "Ann"))
    == "only staff can set someone else's name"
}

test "only its organizer changes a mixer" {
  (sample, rule) = (sample_state(), "only its organizer changes a mixer")
  expect broken_rule(sample, "ann", db => db.put_mixer("new", mixer_of("ann"))) is none
  expect broken_rule(sample, "ann", db => db.put_mixer("new", mixer_of("olga"))) == rule
  expect broken_rule(sample, "ann", db => db.put_mixer("m", mixer_of("ann"))) == rule
  expect broken_rule(sample, "ann", db => db.mixers.remove("m")) == rule
}

fn olga_hosts(edit db: State, id: Str) { db.put_mixer(id, Mixer { ..mixer_of("olga"), code: id }) }

test "nobody hosts more than their share of mixers" {
  var sample = sample_state()
  for i in 2..2000 { olga_hosts(edit sample, "m{i}") }
  expect broken_rule(sample, "olga", db => olga_hosts(edit db, "last")) is none
  olga_hosts(edit sample, "last")
  expect broken_rule(sample, "olga", db => olga_hosts(edit db, "extra"))
    == "nobody hosts more than their share of mixers"

  // An earlier release had no limit.
  olga_hosts(edit sample, "extra")
  finished = Mixer { ..mixer_of("olga"), is_finished: true }
  expect broken_rule(sample, "olga", db => db.put_mixer("m", finished)) is none
}

fn flo_joins(edit db: State, code: Text, mixer_id: Str = "m") {
  db.players.put((mixer_id, "flo"), :present)
  db.codes_given.put((mixer_id, "flo"), Private("flo", code))
}

test "people join by themselves, and only they or the organizer mark or remove them" {
  sample = sample_state()
  rule = "people join by themselves, and only they or the organizer mark or remove them"
  expect broken_rule(sample, "flo", db => flo_joins(edit db, "OLGA")) is none
  expect broken_rule(sample, each("ann", "olga"), db => db.players.put(("m", "ann"), :resting))
    is none
  expect broken_rule(sample, "olga", db => flo_joins(edit db, "OLGA")) == rule
  expect broken_rule(sample, "bo", db => db.players.put(("m", "ann"), :resting)) == rule
  expect broken_rule(sample, "bo", db => db.players.remove(("m", "ann"))) == rule
}

test "joining takes the current code of a mixer that hasn't finished" {
  var sample = sample_state()
  sample.put_mixer("other", mixer_of("pat"))
  rule = "joining takes the current code of a mixer that hasn't finished"
  expect broken_rule(sample, "flo", db => db.players.put(("m", "flo"), :present)) == rule
  expect broken_rule(sample, "flo", db => flo_joins(edit db, "PAT")) == rule
  expect broken_rule(sample, "flo", db => flo_joins(edit db, "OLGA", mixer_id: "gone")) == rule

  sample.put_mixer("m", Mixer { ..mixer_of("olga"), code: "NEW-CODE" })
  expect broken_rule(sample, "flo", db => flo_joins(edit db, "OLGA")) == rule
  expect broken_rule(sample, "flo", db => flo_joins(edit db, "NEWCODE")) is none

  sample.put_mixer("m", Mixer { ..mixer_of("olga"), is_finished: true })
  expect broken_rule(sample, "flo", db => flo_joins(edit db, "OLGA")) == rule
}

test "a player's code can't stay behind when they leave" {
  var sample = sample_state()
  flo_joins(edit sample, "OLGA")
  expect broken_rule(sample, "flo", db => db.players.remove(("m", "flo")))
    == "joining takes the current code of a mixer that hasn't finished"

  // Ann joined before codes were kept.
  expect broken_rule(sample, "ann", db => db.players.remove(("m", "ann"))) is none
}

// ## Rounds

// Each lineup is four names, of which the first two are partners.
fn round_of(lineups: [Str], courts: [Str] = ["North", "South"]) -> Round {
  games = List.filled_by(lineups.size, i => {
    [a, b, c, d] = lineups[i].split(' ').list() else never
    Game {
      court: courts[i],
      home: Team { first: a, second: b },
      away: Team { first: c, second: d },
    }
  })

  Round { games, bench: [] }
}

// Ann and Bo have been drawn against Cy and Di, in the round "r1".
fn after_one_round() -> State {
  var sample = sample_state()
  sample.rounds.put(("m", "r1"), round_of(["ann bo cy di"]))
  sample
}

fn take_back(edit db: State, round_id: Str) {
  db.remove_round("m", round_id)
  db.put_mixer("m", Mixer { ..mixer_of("olga"), rounds_taken_back: 1 })
}

fn broken_by_draw(before: State, drawn: Round, user_id: Str = "olga") -> Text? {
  broken_rule(before, user_id, db => db.rounds.put(("m", "r2"), drawn))
}

test "only the organizer draws a round or takes it back, and nobody edits one" {
  (sample, fair) = (after_one_round(), round_of(["ed ann bo cy"]))
  rule = "only the organizer draws a round or takes it back, and nobody edits one"
  expect broken_by_draw(sample, fair) is none
  expect broken_by_draw(sample, fair, user_id: "ann") == rule
  expect broken_rule(sample, "ann", db => db.rounds.remove(("m", "r1"))) == rule
  expect broken_rule(sample, "olga", db => db.rounds.put(("m", "r1"), fair)) == rule
}

test "nobody is seated twice in a round" {
  var sample = sample_state()
  for id in ["flo", "gus", "hal"] { sample.players.put(("m", id), :present) }
  expect broken_by_draw(sample, round_of(["ann bo cy di", "ed flo gus hal"])) is none
  expect broken_by_draw(sample, round_of(["ann bo cy di", each("ed flo gus ann", "ed flo gus ed")]))
    == "nobody is seated twice in a round"
}

test "no present player sits out while someone who has played more is seated" {
  expect broken_by_draw(after_one_round(), round_of(["ann cy bo di"]))
    == "no present player sits out while someone who has played more is seated"
}

test "a round fills the open courts with present players" {
  var sample = after_one_round()
  sample.players.put(("m", "flo"), :resting)
  rule = "a round fills the open courts with present players"
  expect broken_by_draw(sample, round_of(["ed flo ann cy"])) == rule
  expect broken_by_draw(sample, round_of(["ed ann bo cy"], courts: ["Elsewhere"])) == rule
  expect broken_by_draw(sample, round_of([])) == rule
}

test "partners change every round" {
  expect broken_by_draw(after_one_round(), round_of([each("ed cy bo ann", "cy di ed ann")]))
    == "partners change every round"
}

test "a change can't draw two rounds that leave the same player out of both" {
  drawn = round_of(["ann bo cy di"])
  broken = broken_rule(sample_state(), "olga", db => {
    for id in ["r1", "r2"] { db.rounds.put(("m", id), drawn) }
  })

  expect broken == "a change draws or takes back only one of a mixer's rounds"
}

test "a change can't seat a round by games that it's taking back" {
  broken = broken_rule(after_one_round(), "olga", db => {
    db.remove_round("m", "r1")
    db.rounds.put(("m", "r2"), round_of(["ed ann bo cy"]))
  })

  expect broken == "a change draws or takes back only one of a mixer's rounds"
}

test "only a mixer's last round is drawn or taken back" {
  var sample = after_one_round()
  (fair, rule) = (round_of(["ed ann bo cy"]), "only a mixer's last round is drawn or taken back")
  expect broken_rule(sample, "olga", db => db.rounds.put(("m", "r0"), fair)) == rule
  sample.rounds.put(("m", "r2"), fair)
  expect broken_rule(sample, "olga", db => db.remove_round("m", "r1")) == rule
  expect broken_rule(sample, "olga", db => take_back(edit db, "r2")) is none
}

// ## Scores

fn report_by(reporter: Str, away: Int = 7) -> Report {
  Report { score: Score { home: 11, away }, reporter }
}

fn with_outcome(outcome: SavedOutcome) -> State {
  var sample = after_one_round()
  sample.outcomes.put(("m", "r1", 0), outcome)
  sample
}

fn broken_by_step(user_id: Str, from: SavedOutcome, to: SavedOutcome) -> Text? {
  broken_rule(with_outcome(from), user_id, db => db.outcomes.put(("m", "r1", 0), to))
}

test "only a game's players report its score, each in their own name" {
  rule = "only a game's players report its score, each in their own name"
  expect broken_by_step("ann", :in_play, :reported(report_by("ann"))) is none
  expect broken_by_step("ann", :in_play, :reported(report_by("cy"))) == rule
  outsider = each("ed", "olga")
  expect broken_by_step(outsider, :in_play, :reported(report_by(outsider))) == rule
}

test "only an opponent of the reporter confirms a score" {
  (anns, rule) = (report_by("ann"), "only an opponent of the reporter confirms a score")
  expect broken_by_step("cy", :reported(anns), :confirmed(anns, "cy")) is none
  expect broken_by_step("bo", :reported(anns), :confirmed(anns, "cy")) == rule
  expect broken_by_step("cy", :in_play, :confirmed(anns, "cy")) == rule
  expect broken_by_step("cy", :reported(anns), :confirmed(report_by("ann", away: 13), "cy")) == rule
  other = each("ann", "bo", "ed", "olga")
  expect broken_by_step(other, :reported(anns), :confirmed(anns, other)) == rule
}

fn agreed() -> Agreement {
  Agreement { report: report_by("ann"), confirmer: "cy", replaced: none }
}

test "only a report and an opponent's confirmation change a confirmed score" {
  (bos, rule) = (report_by("bo", away: 9), "only an opponent of the reporter confirms a score")
  (proposed, anns) = (SavedOutcome.correcting(agreed(), bos), agreed().report)
  expect broken_by_step("bo", :correcting(agreed(), none), proposed) is none
  expect broken_by_step("olga", :correcting(agreed(), none), proposed)
    == "only a game's players report its score, each in their own name"

  expect broken_by_step("di", proposed, :corrected(bos, "di", anns)) is none
  expect broken_by_step("di", proposed, :confirmed(bos, "di")) == rule
  left_open =
    SavedOutcome.correcting(Agreement { report: bos, confirmer: "di", replaced: anns }, none)
  expect broken_by_step("di", proposed, left_open) == rule
  expect broken_by_step("di", SavedOutcome(:confirmed(agreed())), :corrected(bos, "di", anns))
    == rule
  other = each("ann", "bo", "olga")
  expect broken_by_step(other, proposed, :corrected(bos, other, anns)) == rule
  expect broken_by_step(other, proposed, :correcting(Agreement { ..agreed(), report: bos }, none))
    == rule
}

test "a game that has a confirmed score always has one" {
  rule = "a game that has a confirmed score always has one"
  scored = each(
    SavedOutcome(:confirmed(agreed())),
    SavedOutcome.correcting(agreed(), none),
    SavedOutcome.corrected(report_by("bo", away: 9), "di", agreed().report),
  )
  expect broken_by_step("olga", scored, each(SavedOutcome.in_play, SavedOutcome.called_off)) == rule
  expect broken_rule(with_outcome(scored), "olga", db => db.outcomes.remove(("m", "r1", 0))) == rule
}

test "a round that has a score isn't taken back" {
  sample = with_outcome(:reported(report_by("ann")))
  expect broken_rule(sample, "olga", db => db.rounds.remove(("m", "r1")))
    == "a round that has a score isn't taken back"
}

test "a score on its last court keeps a round too, but a called-off game doesn't" {
  var sample = sample_state()
  sample.rounds.put(("m", "r1"), round_of(["ann bo cy di", "ed flo gus hal"]))
  sample.outcomes.put(("m", "r1", 0), :called_off)
  expect broken_rule(sample, "olga", db => take_back(edit db, "r1")) is none
  sample.outcomes.put(("m", "r1", 1), :confirmed(report_by("ed"), "hal"))
  expect broken_rule(sample, "olga", db => db.remove_round("m", "r1"))
    == "a round that has a score isn't taken back"
}

test "a mixer that has a round isn't deleted" {
  expect broken_rule(sample_state(), "olga", db => db.mixers.remove("m")) is none
  expect broken_rule(after_one_round(), "olga", db => db.mixers.remove("m"))
    == "a mixer that has a round isn't deleted"
}

test "only the organizer calls off a game, reopens one or cancels a correction" {
  rule = "only the organizer calls off a game, reopens one or cancels a correction"
  settled = each(SavedOutcome.confirmed(report_by("ann"), "cy"), SavedOutcome.called_off)
  reopened: SavedOutcome = if settled.outcome().agreement() is some(it) {
    :correcting(it, none)
  } else {
    :in_play
  }

  expect broken_by_step("olga", settled, reopened) is none
  expect broken_by_step("di", settled, reopened) == rule
  proposed = SavedOutcome.correcting(agreed(), report_by("bo", away: 9))
  expect broken_by_step("olga", proposed, SavedOutcome(:confirmed(agreed()))) is none
  expect broken_by_step("cy", proposed, SavedOutcome(:confirmed(agreed()))) == rule
  expect broken_by_step(
    "di",
    settled,
    each(SavedOutcome.in_play, SavedOutcome.reported(report_by("di"))),
  ) == rule
  expect broken_by_step("di", :reported(report_by("ann")), :called_off) == rule
  expect broken_rule(with_outcome(settled), "di", db => db.outcomes.remove(("m", "r1", 0))) == rule
}

test "a mixer doesn't finish while a report waits for confirmation" {
  finished = Mixer { ..mixer_of("olga"), is_finished: true }
  for outcome in [
    SavedOutcome.in_play,
    :correcting(agreed(), none),
    :called_off_at(1, report_by("bo")),
  ] {
    expect broken_rule(with_outcome(outcome), "olga", db => db.put_mixer("m", finished)) is none
  }

  var sample = with_outcome(
    each(SavedOutcome.reported(report_by("bo")), SavedOutcome.correcting(agreed(), report_by("bo")))
  )
  if each(false, true) { sample.rounds.put(("m", "r2"), round_of(["ed ann bo cy"])) }
  expect broken_rule(sample, "olga", db => db.put_mixer("m", finished))
    == "a mixer doesn't finish while a report waits for confirmation"

  // An earlier release allowed it.
  sample.put_mixer("m", finished)
  expect broken_rule(sample, "olga", db => db.put_mixer("m", Mixer { ..finished, code: "NEW" }))
    is none
}

test "a finished mixer's results don't change" {
  var sample = after_one_round(), finished = Mixer { ..mixer_of("olga"), is_finished: true }
  sample.put_mixer("m", finished)
  rule = "a finished mixer's results don't change"
  expect broken_rule(sample, "olga", db => db.put_mixer("m", mixer_of("olga"))) is none
  expect broken_by_draw(sample, round_of(["ed ann bo cy"])) == rule
  expect broken_rule(sample, "olga", db => db.outcomes.put(("m", "r1", 0), :called_off)) == rule
  finished.details.minimum_games = 1
  expect broken_rule(sample, "olga", db => db.put_mixer("m", finished)) == rule
}

// ## Calling off

test "calling off or reopening a game keeps its report" {
  (anns, rule) = (report_by("ann"), "calling off or reopening a game keeps its report")
  expect broken_by_step("olga", :reported(anns), :called_off_at(1, anns)) is none
  expect broken_by_step("olga", :called_off_at(1, anns), :reported(anns)) is none
  wiped = each(SavedOutcome.in_play, SavedOutcome.called_off_at(1, none))
  expect broken_by_step("olga", :reported(anns), wiped) == rule
  expect broken_by_step("olga", :called_off_at(1, anns), wiped) == rule

  expect broken_by_step("olga", :in_play, :called_off_at(1, anns))
    == "only a game's players report its score, each in their own name"
  expect broken_rule(with_outcome(:called_off_at(1, anns)), "olga", db => take_back(edit db, "r1"))
    == "a round that has a score isn't taken back"
}

test "every draw is counted, even if it's taken back" {
  var sample = after_one_round()
  rule = "every draw is counted, even if it's taken back"
  expect broken_rule(sample, "olga", db => db.remove_round("m", "r1")) == rule
  take_back(edit sample, "r1")
  expect broken_rule(sample, "olga", db => db.put_mixer("m", mixer_of("olga"))) == rule
}

test "calling off is final from the next draw" {
  var sample = with_outcome(each(SavedOutcome.called_off_at(1, none), SavedOutcome.called_off))
  (fair, rule) = (round_of(["ed ann bo cy"]), "calling off is final from the next draw")
  key: (Text, Text, Int) = ("m", "r1", 0)
  expect broken_by_step("olga", :in_play, :called_off_at(2, none)) == rule
  expect broken_rule(sample, "olga", db => db.outcomes.remove(key)) is none
  expect rule == broken_rule(sample, "olga", db => {
    db.rounds.put(("m", "r2"), fair)
    db.outcomes.remove(key)
  })

  sample.rounds.put(("m", "r2"), fair)
  if each(false, true) { take_back(edit sample, "r2") }
  expect broken_rule(sample, "olga", db => db.outcomes.remove(key)) == rule
  expect broken_rule(sample, "olga", db => db.outcomes.put(key, :called_off_at(2, none))) == rule
}

// ## Guests

fn set_pin(edit db: State, pin: Pin) {
  db.pins.put(("m", "gus"), Private("gus", guest.hash("gus", pin)))
}

fn add_gus(edit db: State) {
  db.guests.put(("m", "gus"), Guest { name: "Gus" })
  db.players.put(("m", "gus"), :present)
  set_pin(edit db, "0042")
}

test "only the organizer adds a guest, and only until the mixer is finished" {
  var sample = sample_state()
  expect broken_rule(sample, "olga", add_gus) is none
  expect broken_rule(sample, "ann", add_gus)
    == "people join by themselves, and only they or the organizer mark or remove them"
  sample.put_mixer("m", Mixer { ..mixer_of("olga"), is_finished: true })
  expect broken_rule(sample, "olga", add_gus)
    == "joining takes the current code of a mixer that hasn't finished"
}

fn renew_pin(edit db: State) {
  set_pin(edit db, "5555")
  db.guests.put(("m", "gus"), Guest { name: "Gus", pin_changes: 1 })
}

test "only the organizer gives a guest a PIN, and a new PIN shows" {
  var sample = sample_state()
  add_gus(edit sample)
  rule = "only the organizer adds a guest or gives one a PIN, and a new PIN shows"
  expect broken_rule(sample, "olga", renew_pin) is none
  expect broken_rule(sample, "ann", renew_pin) == rule
  expect broken_rule(sample, "olga", db => set_pin(edit db, "5555")) == rule
  expect broken_rule(sample, "olga", db => db.pins.remove(("m", "gus"))) == rule
  expect broken_rule(sample, "olga", db => db.guests.remove(("m", "gus"))) == rule
}

// Ann and Gus have been drawn against Cy and Di.
fn with_gus_on_court(outcome: SavedOutcome = :in_play) -> State {
  var sample = sample_state()
  add_gus(edit sample)
  sample.rounds.put(("m", "r1"), round_of(["ann gus cy di"]))
  sample.outcomes.put(("m", "r1", 0), outcome)
  sample
}

fn put_gus(edit db: State, row: Guest) { db.guests.put(("m", "gus"), row) }

fn broken_by_gus(before: State, user_id: Str, to: SavedOutcome, right_tries: Size = 1) -> Text? {
  broken_rule(before, user_id, db => {
    put_gus(edit db, Guest { ..db.guests.get(("m", "gus")) else never, right_tries })
    db.outcomes.put(("m", "r1", 0), to)
  })
}

// Gus's report, or else his confirmation of Cy's.
fn signed_by_gus(is_report: Bool, phone: Text?) -> SavedOutcome {
  if is_report { return :reported(Report { ..report_by("gus"), phone }) }
  SavedOutcome(:confirmed(Agreement {
    report: report_by("cy"),
    confirmer: "gus",
    replaced: none,
    phone,
  }))
}

test "a guest scores only with their PIN, on the caller's phone, and not on an opponent's" {
  (is_report, rule) = each(
    (true, "only a game's players report its score, each in their own name"),
    (false, "only an opponent of the reporter confirms a score"),
  )
  var sample = with_gus_on_court(:reported(report_by("cy")))
  lender = each("ann", "ed", "olga")
  signed = signed_by_gus(is_report, lender)
  expect broken_by_gus(sample, lender, signed) is none
  expect broken_by_gus(sample, lender, signed, right_tries: 0) == rule
  expect broken_by_gus(sample, lender, signed_by_gus(is_report, none)) == rule
  expect broken_by_gus(sample, "di", signed) == rule
  expect broken_by_gus(sample, "di", signed_by_gus(is_report, "di")) == rule

  if each(false, true) {
    sample.players.remove(("m", "gus"))
  } else {
    put_gus(edit sample, Guest { name: "Gus", wrong_in_a_row: 5 })
  }

  expect broken_by_gus(sample, lender, signed) == rule
}

test "only a new PIN unlocks one, and only that or a right try clears its wrong ones" {
  rule = "only a new PIN unlocks one, and only that or a right try clears its wrong ones"
  var sample = with_gus_on_court()
  after_right_try = Guest { name: "Gus", right_tries: 1 }
  put_gus(edit sample, Guest { name: "Gus", wrong_in_a_row: 4 })
  expect broken_rule(sample, "ann", db => put_gus(edit db, after_right_try)) is none
  expect broken_rule(sample, "olga", db => put_gus(edit db, Guest { name: "Gus" })) == rule
  put_gus(edit sample, Guest { name: "Gus", wrong_in_a_row: 5 })
  expect broken_rule(sample, "olga", db => put_gus(edit db, after_right_try)) == rule
  expect broken_rule(sample, "olga", renew_pin) is none
}

fn take_over_gus(edit db: State, user_id: Str = "ed", right_tries: Size = 1) {
  put_gus(edit db, Guest { name: "Gus", right_tries, taken_over_by: user_id })
  db.takeovers.put(("m", user_id), "gus")
  db.players.remove(("m", user_id))
}

test "a player takes over one guest, with their PIN, and for good" {
  var sample = with_gus_on_court()
  rule = "a player takes over one guest, with their PIN, and for good"
  expect broken_rule(sample, "ed", db => take_over_gus(edit db)) is none
  expect broken_rule(sample, "ed", db => take_over_gus(edit db, right_tries: 0)) == rule
  expect broken_rule(sample, "olga", db => take_over_gus(edit db)) == rule
  expect broken_rule(sample, "mal", db => take_over_gus(edit db, user_id: "mal")) == rule
  expect broken_rule(sample, "ed", db => put_gus(edit db, Guest {
    name: "Gus",
    taken_over_by: "ed",
  })) == rule

  take_over_gus(edit sample)
  expect broken_rule(sample, "bo", db => take_over_gus(edit db, user_id: "bo", right_tries: 2))
    == rule
  expect broken_rule(sample, "ed", db => db.takeovers.remove(("m", "ed"))) == rule
  expect broken_rule(sample, "olga", db => put_gus(edit db, Guest { name: "Gus" })) == rule
}

test "taking over a guest changes no round or score, and leaves one player" {
  var sample = with_gus_on_court()
  rule = "taking over a guest changes no round or score, and leaves one player"
  expect broken_rule(sample, "cy", db => take_over_gus(edit db, user_id: "cy")) == rule
  expect rule == broken_rule(sample, "ed", db => {
    take_over_gus(edit db)
    if each(false, true) {
      db.outcomes.put(("m", "r1", 0), :reported(report_by("gus")))
    } else {
      db.rounds.put(("m", "r1"), round_of(["ann ed cy di"]))
    }
  })

  expect rule == broken_rule(sample, "ed", db => {
    take_over_gus(edit db)
    db.players.put(("m", "ed"), :present)
  })

  take_over_gus(edit sample)
  expect broken_rule(sample, "ed", db => db.players.put(("m", "ed"), :present))
    == "people join by themselves, and only they or the organizer mark or remove them"
}

// ## Requests

fn put_request(edit db: State, first: Str, second: Str, met_in: Text? = none) {
  db.requests.put("m", TeamRequest { team: Team { first, second }, met_in })
}

fn leave(edit db: State, id: Str) {
  db.players.remove(("m", id))
  db.requests.remove("m")
}

test "only the organizer makes or withdraws a request" {
  var sample = with_gus_on_court()
  (rule, player) = ("only the organizer makes or withdraws a request", each("ann", "cy"))
  expect broken_rule(sample, "olga", db => put_request(edit db, "ann", "ed")) is none
  expect broken_rule(sample, player, db => put_request(edit db, "ann", "ed")) == rule

  put_request(edit sample, "ann", "ed")
  expect broken_rule(sample, "olga", db => db.requests.remove("m")) is none
  expect broken_rule(sample, player, db => db.requests.remove("m")) == rule
  expect broken_rule(sample, player, db => put_request(edit db, "ann", "cy")) == rule
  expect broken_rule(sample, "ann", db => leave(edit db, "ann")) is none
  expect broken_rule(sample, "cy", db => leave(edit db, "cy")) == rule
}

test "a takeover carries a request over, and does no more to it" {
  var sample = with_gus_on_court()
  put_request(edit sample, "ann", "ed")
  partner = each(some("ann"), some("bo"), none)
  broken = broken_rule(sample, "ed", db => {
    take_over_gus(edit db)
    if partner is some(id) { put_request(edit db, id, "gus") } else { db.requests.remove("m") }
  })

  expect broken
    == if partner == "ann" { none } else { some("only the organizer makes or withdraws a request") }
}

test "making or withdrawing a request changes no round or score" {
  var sample = after_one_round()
  put_request(edit sample, "ann", "ed")
  expect "making or withdrawing a request changes no round or score"
    == broken_rule(sample, "olga", db => {
      if each(false, true) { put_request(edit db, "ann", "cy") } else { db.requests.remove("m") }
      if each(false, true) {
        take_back(edit db, "r1")
      } else {
        db.outcomes.put(("m", "r1", 0), :called_off)
      }
    })
}

test "a request is for players of a running mixer, and goes when either does" {
  var sample = sample_state()
  rule = "a request is for players of a running mixer, and goes when either does"
  expect broken_rule(sample, "olga", db => put_request(edit db, "ann", "flo")) == rule
  put_request(edit sample, "ann", "bo")
  expect broken_rule(sample, "olga", db => db.players.remove(("m", each("ann", "bo")))) == rule
  sample.put_mixer("m", Mixer { ..mixer_of("olga"), is_finished: true })
  expect broken_rule(sample, "olga", db => put_request(edit db, "ann", "cy")) == rule
}

fn draw_for_request(edit db: State, lineup: Str, met_in: Text?) {
  db.rounds.put(("m", "r2"), round_of([lineup]))
  put_request(edit db, "ann", "ed", met_in: met_in)
}

test "a request is done by a round that has its team, until that's taken back" {
  var sample = after_one_round()
  rule = "a request is done by a round that has its team, until that's taken back"
  put_request(edit sample, "ann", "ed")
  (together, apart) = (each("ann ed bo cy", "bo cy ed ann"), "ann cy ed bo")
  expect broken_rule(sample, "olga", db => draw_for_request(edit db, together, "r2")) is none
  expect broken_rule(sample, "olga", db => draw_for_request(edit db, together, none)) == rule
  expect broken_rule(sample, "olga", db => draw_for_request(edit db, apart, none)) is none
  expect broken_rule(sample, "olga", db => draw_for_request(edit db, apart, "r2")) == rule
  expect broken_rule(sample, "olga", db => put_request(edit db, "ann", "ed", met_in: "r1")) == rule

  draw_for_request(edit sample, together, "r2")
  expect broken_rule(sample, "olga", db => take_back(edit db, "r2")) == rule
  expect none == broken_rule(sample, "olga", db => {
    take_back(edit db, "r2")
    put_request(edit db, "ann", "ed")
  })
}
