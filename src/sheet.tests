// A score sheet for one mixer, kept as someone with a pencil would keep it. It's written from
// NOTES.md, and shares none of the server's logic. People go by their names.
import ./mixer { Attendance }
import ./round { GameId }
import ./schedule { Phones, ShownReport, Status }
import ./scoring { Score }

pub data Entry {
  id: GameId,
  home: List<Text>,
  away: List<Text>,
  status: Status = :in_play,
  phones: Phones = Phones {},
  corrected_from: Score? = none,
  is_off_for_good: Bool = false,
}

pub fn Entry.has(self, name: Str) -> Bool { @home.has(name) or @away.has(name) }

pub fn Entry.faces(self, one: Str, other: Str) -> Bool {
  @has(one) and @has(other) and @home.has(one) != @home.has(other)
}

pub fn Entry.counted_score(self) -> Score? {
  if @status is :confirmed(score, _, _) | :correcting(score, _, _, _) { score } else { none }
}

pub fn Entry.waiting(self) -> ShownReport? {
  if @status is :reported(score, reporter) { return ShownReport { score, reporter } }
  if @status is :correcting(_, _, _, report) { report } else { none }
}

pub fn Entry.takes_reports(self) -> Bool {
  @status is :in_play | :reported(_, _) | :correcting(_, _, _, _)
}

pub fn Entry.report(edit self, score: Score, reporter: Str, phone: Text?) {
  @phones.unconfirmed = phone
  @status = if @status is :correcting(standing, by, confirmer, _) {
    :correcting(standing, by, confirmer, ShownReport { score, reporter })
  } else {
    :reported(score, reporter)
  }
}

pub fn Entry.confirm(edit self, confirmer: Str, phone: Text?) {
  @phones = Phones { reporter: @phones.unconfirmed, confirmer: phone }
  agreed = @waiting() else never
  @corrected_from = if @counted_score() != agreed.score { @counted_score() } else { none }
  @status = :confirmed(agreed.score, agreed.reporter, confirmer)
}

pub data GuestLine { id: Text, pin: Text, wrong: Int = 0, pin_changes: Int = 0 }

// It's crossed out with the number of the round that met it.
pub data RequestLine { names: List<Text>, met_in: Int? = none }

pub data Sheet {
  players: Map<Text, Attendance>,
  is_open: Map<Text, Bool>,  // by court
  minimum: Int,
  is_finished: Bool = false,
  rounds: List<List<Entry>> = [],
  benches: List<List<Text>> = [],
  guests: Map<Text, GuestLine> = Map(),  // This has the removed ones too.
  former_names: Map<Text, Text> = Map(),
  request: RequestLine? = none,
}

pub fn Sheet.games(self) -> List<Entry> { @rounds.flat_map(games => games) }

pub fn Sheet.present(self) -> List<Text> {
  @players.filter((_, attendance) => attendance is :present).keys().sorted()
}

pub fn Sheet.open_courts(self) -> List<Text> { @is_open.filter((_, is_open) => is_open).keys() }

pub fn Sheet.turns(self, name: Str) -> Int {
  @games().count(game => game.has(name) and game.status is not :called_off(_))
}

pub fn Sheet.add_round(edit self, drawn: List<Entry>, bench: List<Text>) {
  for game in @games() {
    @write(Entry { ..game, is_off_for_good: game.status is :called_off(_) })
  }

  @rounds.push(drawn)
  @benches.push(bench)
  if @requested() is some(names) and @were_just_partners(names) {
    @request = RequestLine { names, met_in: @rounds.size }
  }
}

pub fn Sheet.take_back(edit self) {
  if edit @request is some(line) and line.met_in == @rounds.size { line.met_in = none }
  _ = @rounds.pop()
  _ = @benches.pop()
}

pub fn Sheet.remove_player(edit self, name: Str) {
  _ = @players.swap_remove(name)
  if @request is some(line) and line.names.has(name) { @request = none }
}

pub fn Sheet.write(edit self, entry: Entry) {
  for edit games in @rounds {
    for edit game in games {
      if game.id == entry.id { game = entry }
    }
  }
}

// ## A game together

pub fn Sheet.requested(self) -> List<Text>? {
  if @request is some(line) and line.met_in is none { line.names } else { none }
}

pub fn Sheet.were_just_partners(self, names: [Text]) -> Bool {
  @rounds.last_items(1)
    .flat_map(games => games)
    .any(game => [game.home, game.away].any(team => team.sorted() == names.sorted()))
}

// Whether the next round could have these two as a team, and keep the rules that must always hold.
pub fn Sheet.has_chance(self, names: List<Text>) -> Bool {
  present = @present()
  if not names.all(name => present.has(name)) or @were_just_partners(names) { return false }
  others = present.filter(name => not names.has(name)).sorted_by(name => @turns(name))
  seats = 4 * min(@open_courts().size, present.size / 4)

  // Six or more can always be given new partners.
  if seats > 4 { return @is_fair(names + others[..seats - 2].list()) }
  others.any(
    a => others.any(b => a != b and not @were_just_partners([a, b]) and @is_fair(names + [a, b]))
  )
}

fn Sheet.is_fair(self, seated: [Text]) -> Bool {
  @present().all(out => seated.has(out) or seated.all(name => @turns(name) <= @turns(out)))
}

// ## Guests

pub fn Sheet.has_guest(self, name: Str) -> Bool { @guests.has(name) and @players.has(name) }

pub fn Sheet.has_drawn(self, name: Str) -> Bool {
  @games().any(game => game.has(name)) or @benches.any(bench => bench.has(name))
}

pub fn Sheet.try_pin(edit self, name: Str, pin: Str) -> Bool {
  edit guest = @guests.get(name) else never
  if guest.wrong == 5 { return false }
  guest.wrong = if pin == guest.pin { 0 } else { guest.wrong + 1 }
  pin == guest.pin
}

pub fn Sheet.renew_pin(edit self, name: Str, pin: Str) {
  edit guest = @guests.get(name) else never
  guest = GuestLine { id: guest.id, pin, pin_changes: guest.pin_changes + 1 }
}

// The guest's name is rubbed out everywhere, and the account's is written in.
pub fn Sheet.take_over(edit self, guest: Str, account: Str) {
  if @present().has(guest) { @players[account] = :present }
  _ = @guests.swap_remove(guest)
  _ = @players.swap_remove(guest)
  @former_names[account] = guest
  if edit @request is some(line) {
    line.names = line.names.map(name => renamed(name, guest, account))
  }

  if @request is some(line) and line.names[0] == line.names[1] { @request = none }
  for game in @games() {
    @write(Entry {
      ..game,
      home: game.home.map(name => renamed(name, guest, account)),
      away: game.away.map(name => renamed(name, guest, account)),
      status: match game.status {
        :in_play => :in_play
        :reported(score, by) => :reported(score, renamed(by, guest, account))
        :confirmed(score, by, confirmer) =>
          :confirmed(score, renamed(by, guest, account), renamed(confirmer, guest, account))
        :correcting(score, by, confirmer, report) => :correcting(
          score,
          renamed(by, guest, account),
          renamed(confirmer, guest, account),
          renamed_report(report, guest, account),
        )
        :called_off(report) => :called_off(renamed_report(report, guest, account))
      },
    })
  }
}

fn renamed(name: Str, from: Str, to: Str) -> Text {
  if name == from { to } else { name }
}

fn renamed_report(report: ShownReport?, from: Str, to: Str) -> ShownReport? {
  report.map(it => ShownReport { ..it, reporter: renamed(it.reporter, from, to) })
}

// ## The table

pub data Line {
  name: Text,
  games: Int = 0,
  wins: Int = 0,
  scored: Int = 0,
  conceded: Int = 0,
  place: Int? = none,
  holds_title: Bool = false,
  scores_to_confirm: Int = 0,
}

// Equal fractions divide to the same float, and these are too small for unequal ones to.
pub fn Line.average(self) -> F64 { F64(@scored - @conceded) / F64(@games) }

fn Line.beats(self, other: Line) -> Bool {
  if @average() != other.average() { return @average() > other.average() }
  (share, other_share) = (F64(@wins) / F64(@games), F64(other.wins) / F64(other.games))
  if share != other_share { share > other_share } else { @games > other.games }
}

fn Sheet.totals(self, name: Str) -> Line {
  var line = Line { name }
  for game in @games() {
    if game.waiting() is some(theirs) and game.faces(theirs.reporter, name) {
      line.scores_to_confirm += 1
    }

    score = game.counted_score() else continue
    if not game.has(name) { continue }
    (ours, theirs) = if game.home.has(name) {
      (score.home, score.away)
    } else {
      (score.away, score.home)
    }

    line.games += 1
    line.wins += Int(ours > theirs)
    line.scored += ours
    line.conceded += theirs
  }

  line
}

// In the order of `names`. Someone who has left has a line only if they have a confirmed game.
pub fn Sheet.lines(self, names: [Str]) -> List<Line> {
  lines = names.map(name => @totals(name)).filter(line => line.games > 0 or @players.has(line.name))
  lines.map(line => {
    if line.games == 0 { return line }
    ahead = lines.filter(other => other.games > 0 and other.beats(line))
    holds_title = line.games >= @minimum and ahead.all(other => other.games < @minimum)
    Line { ..line, place: ahead.size + 1, holds_title }
  })
}
