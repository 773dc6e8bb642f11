// Plays random evenings through the server. A score sheet says whether each step should be taken or
// refused, and what the schedule and the table should then show.
import calls { Edit, ExportCall, Seen }
import random { Rng }
import server/scenarios { Reply, kill, start }
import ./account { joined }
import ./club { Club, club_of, friday, made_up_request, score }
import ./courts
import ./draws
import ./forecast
import ./guest { Pin }
import ./guest_scores
import ./guests { RemovedGuest }
import ./main { play }
import ./mixer { Attendance, Details }
import ./mixers
import ./pins { Refused }
import ./requests
import ./roster { PlayerKind }
import ./schedule { Phones, ShownGame, ShownRound, Status }
import ./scores
import ./sheet { Entry, GuestLine, Line, RequestLine, Sheet }
import ./standings
import ./takeover

with scenarios

const names: [Str] = [
  "ann", "bo", "cy", "di", "ed", "flo", "gus", "hal", "ida", "jo", "kim", "lu", "max", "ned",
]

// These start outside the mixer. The walk-ins are added as guests, and the latecomers have
// accounts.
const walk_ins: [Str] = ["pat", "quin", "ray", "sam", "tam"]
const latecomers: [Str] = ["uma", "vic", "wes", "xia"]

table Step    | weight: F64 {
  draw        | 6.0
  take_back   | 4.0
  report      | 36.0
  confirm     | 22.0
  call_off    | 4.0
  reopen      | 4.0
  cancel      | 3.0
  mark        | 10.0
  leave       | 4.0
  rejoin      | 5.0
  set_court   | 5.0
  set_minimum | 2.0
  finish      | 3.0
  restart     | 0.5
  add_guest   | 4.0
  bring_back  | 3.0
  set_pin     | 1.0
  guess_pins  | 1.0
  take_over   | 3.0
  ask         | 5.0
  withdraw    | 1.5
}

test "over a random evening, the server agrees with a score sheet" (seed: Int) {
  set_time_limit(5m)
  play(() => {
    var evening = begin_evening(seed)
    for _ in 0..120 { evening.play_step() }
  })
}

test "they agree over a long evening, in which each kind of step is both taken and refused" {
  set_time_limit(5m)
  seed = each(1..=4)
  play(() => {
    var evening = begin_evening(seed)
    for _ in 0..2000 {
      if evening.has_seen_everything() { break }
      evening.play_step()
    }

    expect evening.has_seen_everything()
  })
}

// Apart from `taken`, these are the kinds of refusal.
type Answer = taken | not_found | forbidden | invalid

data Evening {
  club: Club,
  sheet: Sheet,
  rng: Rng,
  answers: Set<(Step, Answer)> = Set(),
  disputes: Int = 0,
  requests_met: Int = 0,
  requests_put_off: Int = 0,
}

fn begin_evening(seed: Int) -> Evening {
  blank = Sheet {
    players: Map.of(names, name => (Text(name), Attendance.present)),
    is_open: Map.of([1, 2, 3], number => ("Court {number}", true)),
    minimum: 2,
  }

  var club = club_of(names, courts: 3)
  for name in latecomers { club.accounts[name] = joined(name) }
  Evening { club, sheet: blank, rng: random.new(seed) }
}

fn Evening.has_seen_everything(self) -> Bool {
  refusals = [Answer.not_found, :forbidden, :invalid]
  Step.all.all(step => @answers.has((step, :taken)))
    and Step.all.all(
      step => step is :restart | :guess_pins
        or refusals.any(refusal => @answers.has((step, refusal)))
    )
    and @answers.has((:leave, :invalid))
    and @disputes > 0
    and @requests_met > 0
    and @requests_put_off > 0
    and @sheet.games().any(game => game.is_off_for_good)
    and @sheet.games().any(game => game.corrected_from is not none)
    and @sheet.games().any(game => game.phones.reporter is not none)
    and @sheet.games().any(game => game.phones.confirmer is not none)
    and @sheet.rounds.size >= 14
    and @sheet.lines(names + walk_ins + latecomers).any(line => line.holds_title)
}

fn Evening.play_step(edit self) {
  step = @choose_step()
  if step is :mark | :leave | :ask and @sheet.players.size == 0 { return }
  if step is :bring_back | :set_pin | :guess_pins | :take_over and @sheet.guests.size == 0 {
    return
  }

  if step is :guess_pins | :take_back | :report | :confirm | :call_off | :reopen | :cancel
      and @sheet.rounds.is_empty() {
    return
  }

  answer = @take_step(step)
  _ = @answers.add((step, answer))
  @check_screens()
}

// A finished mixer is soon reopened, since it refuses nearly everything. It's the only one that
// refuses a rejoin, so that's tried more often.
fn Evening.choose_step(edit self) -> Step {
  if @sheet.is_finished and @rng.chance(0.2) { return :finish }
  if @sheet.is_finished and @rng.chance(0.2) { return :rejoin }
  if @sheet.is_finished { return Step.all[@rng.below(Step.all.size)] }
  Step.all[@rng.weighted(Step.all.map(step => step.weight)) else never]
}

fn Evening.take_step(edit self, step: Step) -> Answer {
  match step {
    :draw => @draw()
    :mark => @mark()
    :leave => @leave()
    :rejoin => @rejoin()
    :set_court => @set_court()
    :set_minimum => @set_minimum()
    :finish => @finish()
    :restart => {
      kill()
      start([])
      :taken
    }
    :take_back => @take_back()
    :report => @report()
    :confirm => @confirm(@some_game())
    :call_off => @call_off(@some_game())
    :reopen => @reopen()
    :cancel => @cancel_correction(@some_game())
    :add_guest => @add_guest()
    :bring_back => @bring_back()
    :set_pin => @set_pin()
    :guess_pins => @guess_pins()
    :take_over => @take_over()
    :ask => @ask()
    :withdraw => @withdraw()
  }
}

// ## Who acts, and what they should be told

fn Evening.one_of<T: Copy>(edit self, choices: [T]) -> T { choices[@rng.below(choices.size)] }

// Now and then it's someone else, who may have no right to.
fn Evening.usually(edit self, name: Str) -> Text {
  if @rng.chance(0.9) { name } else { @one_of(names + ["olga"]) }
}

// This is mostly a recent game that still needs a score.
fn Evening.some_game(edit self) -> Entry {
  games = @sheet.games()
  unsettled = games.filter(game => game.takes_reports())
  if unsettled.is_empty() or @rng.chance(0.2) {
    @one_of(games)
  } else {
    @one_of(unsettled.last_items(3))
  }
}

fn Evening.due(self, actor: Str, is_theirs: Bool = true, is_valid: Bool = true) -> Answer {
  if actor != "olga" and not @sheet.players.has(actor) { return :not_found }
  if not is_theirs { return :forbidden }
  if is_valid { :taken } else { :invalid }
}

fn expect_answer(reply: Reply, due: Answer) -> Answer {
  expect (if reply.status() == 200 { "taken" } else { reply.text_at("kind") }) == due.name
  due
}

// Sends a call that's only for the organizer, and only until the mixer is finished.
fn Evening.organize<T: Owned>(edit self, call: ExportCall<T>, is_valid: Bool = true) -> Answer {
  actor = @usually("olga")
  due = @due(actor, is_theirs: actor == "olga", is_valid: is_valid and not @sheet.is_finished)
  expect_answer(@club.person(actor).post_call(call), due)
}

// ## Rounds

fn Evening.draw(edit self) -> Answer {
  number = @sheet.rounds.size + 1
  is_valid = @sheet.present().size >= 4 and @sheet.open_courts().size > 0 and number <= 60
  line = @club.organizer.send(Server.forecast.next_round(@club.id)).line
  answer = @organize(Server.draws.draw(@club.id, number), is_valid: is_valid)
  if answer is :taken {
    drawn = @club.organizer.send(Server.schedule.current(@club.id)).latest else never
    check_draw(drawn, @sheet)
    for place in line {
      expect place.chance != if drawn.bench.has(place.person) { :plays } else { :sits_out }
    }

    if @sheet.requested() is some(two) {
      is_met = teams_in(drawn.games.map(entry_of)).has(two.sorted())
      expect is_met == @sheet.has_chance(two)
      if is_met { @requests_met += 1 } else { @requests_put_off += 1 }
    }

    @sheet.add_round(
      drawn.games.map(game => Entry { ..entry_of(game), status: :in_play }),
      drawn.bench.map(it => it.name),
    )
  }

  answer
}

fn Evening.take_back(edit self) -> Answer {
  latest = @sheet.rounds.size - 1
  chosen = if @rng.chance(0.8) { latest } else { @rng.below(latest + 1) }
  games = copy @sheet.rounds[chosen]
  is_valid = chosen == latest and games.all(game => game.status is :in_play | :called_off(none))
  answer = @organize(Server.draws.take_back(@club.id, games[0].id.round_id), is_valid: is_valid)
  if answer is :taken { @sheet.take_back() }
  answer
}

// Now and then it's the same player twice.
fn Evening.ask(edit self) -> Answer {
  (first, second) = (@some_player(), @some_player())
  call = Server.requests.ask(@club.id, @id_of(first), @id_of(second))
  answer = @organize(call, is_valid: first != second)
  if answer is :taken { @sheet.request = RequestLine { names: [first, second] } }
  answer
}

fn Evening.withdraw(edit self) -> Answer {
  shown = @club.organizer.send(Server.requests.waiting(@club.id)) else made_up_request()
  actor = @usually("olga")
  reply = @club.person(actor).post_call(Server.requests.withdraw(@club.id, Seen.of(shown)))
  due = @due(actor, is_theirs: actor == "olga", is_valid: @sheet.requested() is not none)
  if due is :taken { @sheet.request = none }
  expect_answer(reply, due)
}

// ## Scores

// There are few scores to choose from, so that reports often agree, and players are often level.
fn Evening.report(edit self) -> Answer {
  var game = @some_game()
  actor = @usually(@one_of(game.home + game.away))
  final = @one_of([score(11, 9), score(9, 11), score(11, 5), score(9, 15)])
  is_valid = not @sheet.is_finished and game.has(actor) and game.takes_reports()
  (shown, phone) = (game.waiting()?.score, @phone_for(actor, game))
  answer = if phone is some(lender) {
    pin = @usual_pin(actor)
    call = Server.guest_scores.report(game.id, @id_of(actor), shown, final, pin)
    @score_as_guest(call, game, actor, lender, pin, is_valid)
  } else {
    reply = @club.person(actor).post_call(Server.scores.report(game.id, shown, final))
    expect_answer(reply, @due(actor, is_valid: is_valid))
  }

  if answer is not :taken { return answer }

  is_reply = game.waiting() is some(theirs) and game.faces(theirs.reporter, actor)
  if is_reply and game.waiting()?.score == final {
    game.confirm(actor, phone)
  } else {
    game.report(final, actor, phone)
    @disputes += Int(is_reply)
  }

  @sheet.write(game)
  answer
}

fn Evening.confirm(edit self, take game: Entry) -> Answer {
  actor = @usually(@one_of(game.home + game.away))
  is_valid =
    not @sheet.is_finished and game.waiting() is some(theirs) and game.faces(theirs.reporter, actor)
  seen = Seen.of(game.waiting()?.score else score(11, 9))
  phone = @phone_for(actor, game)
  answer = if phone is some(lender) {
    pin = @usual_pin(actor)
    call = Server.guest_scores.confirm(game.id, @id_of(actor), seen, pin)
    @score_as_guest(call, game, actor, lender, pin, is_valid)
  } else {
    reply = @club.person(actor).post_call(Server.scores.confirm(game.id, seen))
    expect_answer(reply, @due(actor, is_valid: is_valid))
  }

  if answer is :taken {
    game.confirm(actor, phone)
    @sheet.write(game)
  }

  answer
}

fn Evening.call_off(edit self, game: Entry) -> Answer {
  answer = @organize(
    Server.scores.call_off(game.id, Seen.of(game.status)),
    is_valid: game.counted_score() is none,
  )
  if answer is :taken and game.status is not :called_off(_) {
    @sheet.write(Entry { ..game, status: :called_off(game.waiting()) })
  }

  answer
}

fn Evening.reopen(edit self) -> Answer {
  game = @one_of(@sheet.games().last_items(8))
  reopened: Status? = match game.status {
    :confirmed(final, reporter, confirmer) => :correcting(final, reporter, confirmer, none)
    :called_off(_) if game.is_off_for_good => none
    :called_off(some(kept)) => :reported(kept.score, kept.reporter)
    :called_off(none) => :in_play
    else => none
  }

  answer =
    @organize(Server.scores.reopen(game.id, Seen.of(game.status)), is_valid: reopened is not none)
  if answer is :taken and reopened is some(status) { @sheet.write(Entry { ..game, status }) }
  answer
}

fn Evening.cancel_correction(edit self, game: Entry) -> Answer {
  answer = @organize(
    Server.scores.cancel_correction(game.id, Seen.of(game.status)),
    is_valid: game.status is :correcting(_, _, _, _),
  )
  if answer is :taken and game.status is :correcting(final, reporter, confirmer, _) {
    @sheet.write(Entry {
      ..game,
      status: :confirmed(final, reporter, confirmer),
      phones: Phones { ..game.phones, unconfirmed: none },
    })
  }

  answer
}

// ## Coming and going

fn Evening.some_player(edit self) -> Text { @one_of(@sheet.players.keys()) }

fn Evening.mark(edit self) -> Answer {
  name = @some_player()
  actor = @usually(if @sheet.guests.has(name) { "olga" } else { @one_of([name, "olga"]) })
  attendance = if @rng.chance(0.75) { Attendance.present } else { :resting }
  reply = @club.person(actor).post_call(Server.roster.mark(@club.id, @id_of(name), attendance))
  is_theirs = actor == name or actor == "olga" or @sheet.is_finished
  answer = expect_answer(reply, @due(actor, is_theirs: is_theirs, is_valid: not @sheet.is_finished))
  if answer is :taken { @sheet.players[name] = attendance }
  answer
}

fn Evening.leave(edit self) -> Answer {
  name = @some_player()
  actor = @usually(if @sheet.guests.has(name) { "olga" } else { @one_of([name, "olga"]) })

  // The page may still show them as the guest whom they took over.
  is_out_of_date = @sheet.former_names.has(name) and @rng.chance(0.5)
  kind: PlayerKind = if @sheet.guests.has(name) or is_out_of_date { :guest } else { :account }
  reply = @club.person(actor).post_call(Server.roster.remove(@club.id, @id_of(name), kind))
  due = @due(actor, is_theirs: actor == name or actor == "olga", is_valid: not is_out_of_date)
  answer = expect_answer(reply, due)
  if answer is :taken { @sheet.remove_player(name) }
  answer
}

fn Evening.rejoin(edit self) -> Answer {
  accounts = names + latecomers.filter(name => @sheet.former_names.has(name))
  gone = accounts.filter(name => not @sheet.players.has(name))
  name = @one_of(if gone.is_empty() { names } else { gone })
  reply = @club.person(name).post_call(Server.roster.join(@club.code, :present))
  answer =
    expect_answer(reply, if gone.has(name) and @sheet.is_finished { :invalid } else { :taken })
  if answer is :taken and gone.has(name) { @sheet.players[name] = :present }
  answer
}

// ## Guests

fn Evening.id_of(self, name: Str) -> Text { @sheet.guests.get(name)?.id else @club.id_of(name) }

fn Evening.some_pin(edit self) -> Pin { @one_of(["0042", "0420", "7391"]) }

fn Evening.usual_pin(edit self, name: Str) -> Pin {
  if @rng.chance(0.8) { @sheet.guests.get(name)?.pin else never } else { @some_pin() }
}

// It's none for someone who has an account. A guest often asks someone who is on their court.
fn Evening.phone_for(edit self, name: Str, game: Entry) -> Text? {
  if not @sheet.guests.has(name) { return none }
  nearby = (game.home + game.away).filter(other => not @sheet.guests.has(other))
  @usually(@one_of(nearby + [Text("olga")]))
}

// A refusal that comes after the PIN was looked at is returned, and here it counts as invalid.
fn expect_pin_answer(reply: Reply, due: Answer, is_taken: Bool) -> Answer {
  if expect_answer(reply, due) is not :taken { return due }
  expect (reply.body == "null") == is_taken
  if is_taken { :taken } else { :invalid }
}

fn Evening.score_as_guest(
  edit self,
  call: ExportCall<Refused?>,
  game: Entry,
  name: Str,
  lender: Str,
  pin: Str,
  is_valid: Bool,
) -> Answer {
  var due = @due(lender, is_valid: not @sheet.is_finished)
  if due is :taken and not @sheet.has_guest(name) { due = :not_found }
  if due is :taken and game.faces(name, lender) { due = :forbidden }
  is_right = due is :taken and @sheet.try_pin(name, pin)
  expect_pin_answer(@club.person(lender).post_call(call), due, is_right and is_valid)
}

fn Evening.add_guest(edit self) -> Answer {
  (name, pin) = (@one_of(walk_ins), @some_pin())
  answer = @organize(Server.guests.add(@club.id, name, pin), is_valid: not @sheet.guests.has(name))
  if answer is :taken {
    @sheet.players[name] = :present
    @sheet.guests[name] = GuestLine { id: @club.player(name).id, pin }
  }

  answer
}

// Olga is told whom she'd be bringing back, and says that it's the same person.
fn Evening.bring_back(edit self) -> Answer {
  gone = @sheet.guests.keys().filter(name => not @sheet.players.has(name))
  (name, pin) = (@one_of(if gone.is_empty() { @sheet.guests.keys() } else { gone }), @some_pin())
  games = @sheet.games().count(game => game.has(name) and game.counted_score() is not none)
  look_up = Server.guests.removed(@club.id, " {name.upper_ascii()}")
  if gone.has(name) {
    expect @club.organizer.send(look_up) == RemovedGuest { id: @id_of(name), name, games }
  } else {
    expect @club.organizer.send(look_up) fails e and e.kind is :not_found
  }

  actor = @usually("olga")
  var due = @due(actor, is_theirs: actor == "olga", is_valid: not @sheet.is_finished)
  if due is :taken and not gone.has(name) { due = :not_found }
  reply = @club.person(actor).post_call(Server.guests.bring_back(@club.id, @id_of(name), pin))
  if due is :taken {
    @sheet.players[name] = :present
    @sheet.renew_pin(name, pin)
  }

  expect_answer(reply, due)
}

fn Evening.set_pin(edit self) -> Answer {
  (name, pin) = (@one_of(@sheet.guests.keys()), @some_pin())
  actor = if @rng.chance(0.6) { "olga" } else { @one_of(names) }
  var due = @due(actor, is_theirs: actor == "olga")
  if due is :taken and not @sheet.has_guest(name) { due = :not_found }
  if due is :taken { @sheet.renew_pin(name, pin) }
  expect_answer(
    @club.person(actor).post_call(Server.pins.set_pin(@club.id, @id_of(name), pin)),
    due,
  )
}

// Without this, a PIN would seldom get locked.
fn Evening.guess_pins(edit self) -> Answer {
  name = @one_of(@sheet.guests.keys())
  game = @sheet.games().last_where(it => it.has(name)) else return :invalid
  call = Server.guest_scores.confirm(game.id, @id_of(name), Seen.of(score(11, 9)), "9999")
  for _ in 0..3 + @rng.below(3) {
    _ = @score_as_guest(call, game, name, @phone_for(name, game) else never, "9999", is_valid: true)
  }

  :taken
}

// A latecomer joins just before they try.
fn Evening.take_over(edit self) -> Answer {
  (name, actor) = (@one_of(@sheet.guests.keys()), @usually(@one_of(latecomers)))
  if latecomers.has(actor) and not @sheet.players.has(actor) and not @sheet.is_finished {
    attendance = @one_of(Attendance.all)
    _ = @club.person(actor).send(Server.roster.join(@club.code, attendance))
    @sheet.players[actor] = attendance
  }

  is_new =
    @sheet.players.has(actor) and not @sheet.former_names.has(actor) and not @sheet.has_drawn(actor)
  var due = @due(actor, is_valid: is_new and not @sheet.is_finished)
  if due is :taken and not @sheet.has_guest(name) { due = :not_found }
  pin = @usual_pin(name)
  is_right = due is :taken and @sheet.try_pin(name, pin)
  reply = @club.person(actor).post_call(Server.takeover.take_over(@club.id, @id_of(name), pin))
  if is_right { @sheet.take_over(name, actor) }
  expect_pin_answer(reply, due, is_right)
}

// ## The organizer's settings

fn Evening.set_court(edit self) -> Answer {
  (court, is_open) = (@one_of(@sheet.is_open.keys()), @rng.chance(0.7))
  answer = @organize(Server.courts.set_open(@club.id, court, is_open))
  if answer is :taken { @sheet.is_open[court] = is_open }
  answer
}

fn Evening.set_minimum(edit self) -> Answer {
  minimum = 1 + @rng.below(6)
  change = Edit.of(
    Details { ..friday(), minimum_games: @sheet.minimum },
    Details { ..friday(), minimum_games: minimum },
  )
  answer = @organize(Server.mixers.update(@club.id, change))
  if answer is :taken { @sheet.minimum = minimum }
  answer
}

// This reopens a mixer that has finished.
fn Evening.finish(edit self) -> Answer {
  if @rng.chance(0.7) { @chase_up_reports() }
  is_valid = @sheet.is_finished or @sheet.games().all(game => game.waiting() is none)
  actor = @usually("olga")
  reply =
    @club.person(actor).post_call(Server.mixers.set_finished(@club.id, not @sheet.is_finished))
  answer = expect_answer(reply, @due(actor, is_theirs: actor == "olga", is_valid: is_valid))
  if answer is :taken { @sheet.is_finished = not @sheet.is_finished }
  answer
}

// Without this, a mixer would seldom get to finish.
fn Evening.chase_up_reports(edit self) {
  for game in @sheet.games().filter(game => game.waiting() is not none) {
    if @confirm(game) is not :taken and @call_off(game) is not :taken {
      _ = @cancel_correction(game)
    }
  }
}

// ## What the server shows

fn entry_of(game: ShownGame) -> Entry {
  Entry {
    id: game.id,
    home: game.home.map(it => it.name),
    away: game.away.map(it => it.name),
    status: game.status,
    phones: game.phones,
    corrected_from: game.corrected_from,
    is_off_for_good: game.is_off_for_good,
  }
}

fn check_draw(drawn: ShownRound, before: Sheet) {
  (games, present) = (drawn.games.map(entry_of), before.present())
  seated = games.flat_map(game => game.home + game.away)
  waiting = drawn.bench.map(player => player.name)
  expect (seated + waiting).sorted() == present
  expect waiting.all(out => seated.all(name => before.turns(name) <= before.turns(out)))

  open = before.open_courts()
  expect drawn.games.map(game => game.court) == open[..min(open.size, present.size / 4)]

  last_teams = before.rounds.last_items(1).flat_map(last => teams_in(last))
  expect teams_in(games).all(team => not last_teams.has(team))
}

fn teams_in(games: [Entry]) -> List<List<Text>> {
  games.flat_map(game => [game.home.sorted(), game.away.sorted()])
}

fn Evening.check_screens(self) {
  expect @club.rounds().map(drawn => drawn.games.map(entry_of)) == @sheet.rounds
  expect @club.request() == @sheet.requested().map(two => two.join(" & "))

  line = @club.organizer.send(Server.forecast.next_round(@club.id)).line
  expect line.map(place => (place.person.name, place.games)).sorted()
    == @sheet.present().map(name => (name, @sheet.turns(name)))

  players = @club.players()
  expect players.size == @sheet.players.size
  for player in players {
    guest = @sheet.guests.get(player.name)
    expect player.attendance == @sheet.players.get(player.name)
    expect player.is_guest == (guest is not none) and player.is_pin_locked == (guest?.wrong == 5)
    expect player.pin_changes == (guest?.pin_changes else 0)
    expect player.former_name == @sheet.former_names.get(player.name)
  }

  rows = @club.organizer.send(Server.standings.list(@club.id))
  expect rows.all(row => row.is_guest == @sheet.guests.has(row.name))
  shown = rows.map(row => Line {
    name: row.name,
    games: row.games,
    wins: row.wins,
    scored: row.scored,
    conceded: row.conceded,
    place: row.place,
    holds_title: row.holds_title,
    scores_to_confirm: row.scores_to_confirm,
  })

  expect shown.sorted_by(it => it.name) == @sheet.lines(names + walk_ins + latecomers)
  expect shown == shown.sorted_by(it => it.place else 99)
  expect rows.map(row => row.average)
    == shown.map(it => if it.games > 0 { some(it.average()) } else { none })
}
