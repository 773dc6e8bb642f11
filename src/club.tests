// A mixer with people in it, and every helper that the scenes of several files share. Accounts come
// from account.tests.
import calls { ExportCall, Seen }
import test_tabs { BrowserTab, css }
import time
import server/scenarios { TestClient, becomes_true, wait }
import ./account { joined }
import ./draws
import ./guest { Pin }
import ./guests
import ./mixer { Attendance, Details }
import ./mixers
import ./requests { ShownRequest }
import ./roster { Player }
import ./round { GameId }
import ./schedule { Person, ShownGame, ShownRound }
import ./scores
import ./scoring { Score }
import ./standings

// In a first round of `four`, Ann and Di are at home to Bo and Cy. With `five`, Ed sits out.
pub const four: [Str] = ["ann", "bo", "cy", "di"]
pub const five: [Str] = ["ann", "bo", "cy", "di", "ed"]

pub fn friday() -> Details {
  day = time.Date.parse("2027-03-05") else never
  Details { title: "Friday Dinks", venue: "Riverside Park", day, minimum_games: 2 }
}

// `accounts` goes by name, and has the organizer's too.
pub data Club { id: Text, code: Text, organizer: TestClient, accounts: Map<Text, TestClient> }

// Everyone in `names` joins as present. The organizer plays only if they're one of them.
pub fn club_of(
  names: [Str],
  courts: Int = 2,
  host: Str = "olga",
  details: Details = friday(),
) -> Club {
  organizer = joined(host)
  id = organizer.send(Server.mixers.host(details, courts))
  code = organizer.send(Server.mixers.one(id)).code
  var club = Club { id, code, organizer, accounts: Map() }
  club.accounts[host] = club.organizer
  for name in names { club.add(name) }
  club
}

pub fn Club.add(edit self, name: Str) {
  if not @accounts.has(name) { @accounts[name] = joined(name) }
  _ = @person(name).send(Server.roster.join(@code, :present))
}

pub fn Club.add_guest(self, name: Str, pin: Pin) {
  @organizer.send(Server.guests.add(@id, name, pin))
}

pub fn Club.bring_back(self, name: Str, pin: Pin) {
  removed = @organizer.send(Server.guests.removed(@id, name))
  @organizer.send(Server.guests.bring_back(@id, removed.id, pin))
}

pub fn Club.players(self) -> List<Player> { @organizer.send(Server.roster.list(@id)) }

// Returns the current player who has that name, whether or not they're a guest.
pub fn Club.player(self, name: Str) -> Player {
  @players().first_where(it => it.name == name) else panic("{name} isn't playing")
}

// The call that removes this account, or else this guest, to be sent later or by someone else.
pub fn Club.removal_of(self, name: Str) -> ExportCall<()> {
  if @accounts.has(name) { return Server.roster.remove(@id, @id_of(name), :account) }
  Server.roster.remove(@id, @player(name).id, :guest)
}

pub fn Club.remove(self, name: Str) { @organizer.send(@removal_of(name)) }
pub fn Club.leave(self, name: Str) { @person(name).send(@removal_of(name)) }

pub fn Club.person(self, name: Str) -> TestClient {
  @accounts.get(name) else panic("{name} has no account")
}

pub fn Club.id_of(self, name: Str) -> Text { @person(name).send(Server.mixers.one(@id)).my_id }

pub fn Club.attendance_of(self, name: Str) -> Attendance? {
  @person(name).send(Server.mixers.one(@id)).my_attendance
}

pub fn Club.mark(self, name: Str, attendance: Attendance) {
  @person(name).send(Server.roster.mark(@id, @id_of(name), attendance))
}

pub fn Club.open(self, name: Str, screen: Str = "") -> BrowserTab {
  @person(name).open_tab("/mixers/{@id}{screen}")
}

pub fn Club.rounds(self) -> List<ShownRound> { @organizer.send(Server.schedule.rounds(@id)) }

pub fn Club.draw(self) -> ShownRound {
  count = @rounds().size
  @organizer.send(Server.draws.draw(@id, count + 1))
  copy @rounds()[count]
}

pub fn Club.take_back(self, round_id: Str) {
  @organizer.send(Server.draws.take_back(@id, round_id))
}

pub fn Club.first_game(self) -> ShownGame { copy @rounds()[0].games[0] }

pub fn Club.ask(self, first: Str, second: Str) {
  @organizer.send(Server.requests.ask(@id, @player(first).id, @player(second).id))
}

pub fn Club.withdraw(self) {
  shown = @organizer.send(Server.requests.waiting(@id)) else panic("there's no request")
  @organizer.send(Server.requests.withdraw(@id, Seen.of(shown)))
}

// The request that's waiting, as in "Ann & Bo".
pub fn Club.request(self) -> Text? {
  @organizer.send(Server.requests.waiting(@id)).map(it => "{it.first.name} & {it.second.name}")
}

// ## Scores

pub fn score(home: Int, away: Int) -> Score { Score { home, away } }

pub const own_side = "Your side reported this score, so one of your opponents has to confirm it."

pub fn latest_game(club: Club) -> ShownGame { copy (club.rounds().last() else never).games[0] }

pub fn sides(game: ShownGame) -> (List<Text>, List<Text>) {
  (game.home.map(it => it.name), game.away.map(it => it.name))
}

// Each line has a player's whole margin, and their number of games.
pub fn averages(club: Club) -> List<Text> {
  club.organizer.send(Server.standings.list(club.id))
    .map(row => "{row.name} {row.scored - row.conceded}/{row.games}")
}

// Draws a round of one game, in which Ann's team scores `ours`. An opponent confirms it.
pub fn play_game(club: Club, partner: Str, ours: Int, theirs: Int) {
  game = copy club.draw().games[0]
  is_home = game.home.any(player => player.name == "ann")
  expect (if is_home { game.home } else { game.away }).any(player => player.name == partner)
  final = if is_home { score(ours, theirs) } else { score(theirs, ours) }
  for player in [game.home[0], game.away[0]] {
    club.person(player.name).send(Server.scores.report(game.id, none, final))
  }
}

// ## Guests

pub const locked = "Five wrong tries have locked this PIN. Ask the organizer for a new one."

fn seat_of(game: ShownGame, name: Str) -> Text {
  (game.home + game.away).first_where(it => it.name == name)?.id else panic("{name} isn't seated")
}

// These two act on the latest game. They return "taken", or else the refusal.
pub fn report_as(club: Club, name: Str, on: Str, pin: Pin, final: Score) -> Text {
  game = latest_game(club)
  shown: Score? = if game.status is :reported(it, _) { it } else { none }
  call = Server.guests.report(game.id, seat_of(game, name), shown, final, pin)
  (club.person(on).send(call) catch refusal { return refusal.message })?.message else "taken"
}

pub fn confirm_as(club: Club, name: Str, on: Str, pin: Pin, final: Score) -> Text {
  game = latest_game(club)
  call = Server.guests.confirm(game.id, seat_of(game, name), Seen.of(final), pin)
  (club.person(on).send(call) catch refusal { return refusal.message })?.message else "taken"
}

// It returns "taken", or else the refusal.
pub fn Club.take_over(self, name: Str, guest_id: Str, pin: Pin) -> Text {
  call = Server.guests.take_over(@id, guest_id, pin)
  (@person(name).send(call) catch refusal { return refusal.message })?.message else "taken"
}

pub fn Club.take_over_gus(self) {
  expect @take_over("Gustavo", @player("Gus").id, "0042") == "taken"
}

// ## Mixers that are under way

// Ann and Di beat Bo and Cy 11–7, and Ann and Cy lose 9–11 to Bo and Di. Ed then takes Di's place,
// and he and Cy beat Ann and Bo 11–2. The title takes two games.
pub fn after_three_games() -> Club {
  var club = club_of(four)
  play_game(club, "di", 11, 7)
  play_game(club, "cy", 9, 11)
  club.add("ed")
  club.mark("di", :resting)
  play_game(club, "bo", 2, 11)
  club
}

// Ann and Bo have accounts, and Gus and Hal are guests. There's one court.
pub fn club_with_guests() -> Club {
  club = club_of(["Ann", "Bo"], courts: 1)
  club.add_guest("Gus", "0042")
  club.add_guest("Hal", "7391")
  club
}

// Draws until Ann and Gus play Bo and Hal.
pub fn before_the_game() -> Club {
  club = club_with_guests()
  for _ in 0..2 { _ = club.draw() }
  expect sides(latest_game(club)) == (["Hal", "Bo"], ["Gus", "Ann"])
  club
}

// A score in that game, with the points of Ann's side first.
pub fn for_ann(ours: Int, theirs: Int) -> Score { score(theirs, ours) }

// Gus has played in round 1, and Gustavo has just joined.
pub fn before_the_takeover() -> Club {
  var club = club_with_guests()
  _ = club.draw()
  club.add("Gustavo")
  club
}

// ## On the page

// The page ignores a click on a button that has only just appeared, so this waits a little longer.
pub fn wait_for(tab: BrowserTab, text: Str) {
  expect becomes_true(3s, () => tab.has_text(css("body"), text))
  wait(1s)
}

// Every notice, and every reason that a form gives.
pub fn messages(tab: BrowserTab) -> List<Text> {
  tab.texts(css("#notices, .form-error, .field-error"))
}

// Reports the first game of `four` or `five`.
pub fn report_on(tab: BrowserTab, home: Str, away: Str) {
  tab.type("ann & di", home)
  tab.type("bo & cy", away)
  tab.click("Report score")
}

// ## Calls whose arguments a test of every route can't make up

pub fn made_up_request() -> ShownRequest {
  ann = Person { id: "", name: "ann", is_me: false }
  ShownRequest { first: ann, second: Person { ..ann, name: "Hal" } }
}

pub fn try_guest_calls(caller: TestClient, game: GameId, guest_id: Str, pin: Pin) {
  _ = caller.post_call(Server.guests.report(game, guest_id, none, score(11, 7), pin))
  _ = caller.post_call(Server.guests.confirm(game, guest_id, Seen.of(score(11, 7)), pin))
  _ = caller.post_call(Server.guests.take_over(game.mixer_id, guest_id, pin))
  _ = caller.post_call(Server.guests.add(game.mixer_id, "Hal", pin))
  _ = caller.post_call(Server.guests.bring_back(game.mixer_id, guest_id, pin))
  _ = caller.post_call(Server.guests.set_pin(game.mixer_id, guest_id, pin))
}
