// A mixer with people in it, and every helper that the scenes of several files share. Accounts come
// from account.tests.
import calls { ExportCall, Seen }
import test_tabs { BrowserTab, css }
import time
import server/scenarios { TestClient, becomes_true, wait }
import ./account { joined }
import ./draws
import ./guest { Pin }
import ./guest_scores
import ./guests
import ./mixer { Attendance, Details }
import ./mixers
import ./pins { Refused }
import ./requests { ShownRequest }
import ./roster { Player }
import ./round { GameId }
import ./schedule { Person, ShownGame, ShownRound }
import ./scores
import ./scoring { Score }
import ./standings
import ./takeover

// In a first round of `four`, Ann and Di are at home to Bo and Cy. With `five`, Ed sits out.
pub const four: [Str] = ["ann", "bo", "cy", "di"]
pub const five: [Str] = ["ann", "bo", "cy", "di", "ed"]

pub fn friday() -> Details {
  day = time.Date.parse("2027-03-05") else never
  Details { title: "Friday Dinks", venue: "Riverside Park", day, minimum_games: 2 }
}

// `accounts` goes by name, and has the organizer's too.
pub data Club { id: Text, code: Text, organizer: TestClient, accounts: Map<Text, TestClient> }

// Everyone in `names` joins as present. The organizer plays only if they're one of them.
pub fn club_of(
  names: [Str],
  courts: Int = 2,
  host: Str = "olga",
  details: Details = friday(),
) -> Club {
  organizer = joined(host)
  id = organizer.send(Server.mixers.host(details, courts))
  code = organizer.send(Server.mixers.one(id)).code
  var club = Club { id, code, organizer, accounts: Map() }
  club.accounts[host] = club.organizer
  for name in names { club.add(name) }
  club
}

pub fn Club.person(self, name: Str) -> TestClient {
  @accounts.get(name) else panic("{name} has no account")
}

// ## Players

pub fn Club.add(edit self, name: Str) {
  if not @accounts.has(name) { @accounts[name] = joined(name) }
  _ = @person(name).send(Server.roster.join(@code, :present))
}

pub fn Club.players(self) -> List<Player> { @organizer.send(Server.roster.list(@id)).players }

// Returns the current player who has that name, whether or not they're a guest.
pub fn Club.player(self, name: Str) -> Player {
  @players().first_where(it => it.name == name) else panic("{name} isn't playing")
}

// The call that removes this account, or else this guest, to be sent later or by someone else.
pub fn Club.removal_of(self, name: Str) -> ExportCall<()> {
  if @accounts.has(name) { return Server.roster.remove(@id, @id_of(name), :account) }
  Server.roster.remove(@id, @player(name).id, :guest)
}

pub fn Club.remove(self, name: Str) { @organizer.send(@removal_of(name)) }
pub fn Club.leave(self, name: Str) { @person(name).send(@removal_of(name)) }

pub fn Club.id_of(self, name: Str) -> Text { @person(name).send(Server.mixers.one(@id)).my_id }

pub fn Club.attendance_of(self, name: Str) -> Attendance? {
  @person(name).send(Server.mixers.one(@id)).my_attendance
}

pub fn Club.mark(self, name: Str, attendance: Attendance) {
  @person(name).send(Server.roster.mark(@id, @id_of(name), attendance))
}

// ## Rounds

pub fn Club.rounds(self) -> List<ShownRound> { @organizer.send(Server.schedule.rounds(@id)) }

pub fn Club.draw(self) -> ShownRound {
  count = @rounds().size
  @organizer.send(Server.draws.draw(@id, count + 1))
  copy @rounds()[count]
}

pub fn Club.take_back(self, round_id: Str) {
  @organizer.send(Server.draws.take_back(@id, round_id))
}

pub fn Club.first_game(self) -> ShownGame { copy @rounds()[0].games[0] }

pub fn Club.latest_game(self) -> ShownGame { copy (@rounds().last() else never).games[0] }

pub fn sides(game: ShownGame) -> (List<Text>, List<Text>) {
  (game.home.map(it => it.name), game.away.map(it => it.name))
}

// ## A game together

pub fn Club.ask(self, first: Str, second: Str) {
  @organizer.send(Server.requests.ask(@id, @player(first).id, @player(second).id))
}

pub fn Club.withdraw(self) {
  shown = @organizer.send(Server.requests.waiting(@id)) else panic("there's no request")
  @organizer.send(Server.requests.withdraw(@id, Seen.of(shown)))
}

// The request that's waiting, as in "Ann & Bo".
pub fn Club.request(self) -> Text? {
  @organizer.send(Server.requests.waiting(@id)).map(it => "{it.first.name} & {it.second.name}")
}

// ## Scores and the table

pub fn score(home: Int, away: Int) -> Score { Score { home, away } }

pub const own_side = "Your side reported this score, so one of your opponents has to confirm it."

pub fn Club.report(self, name: Str, game: ShownGame, final: Score) {
  @person(name).send(Server.scores.report(game.id, none, final))
}

pub fn Club.confirm(self, name: Str, game: ShownGame, final: Score) {
  @person(name).send(Server.scores.confirm(game.id, Seen.of(final)))
}

pub fn Club.reopen(self, game: ShownGame) {
  @organizer.send(Server.scores.reopen(game.id, Seen.of(game.status)))
}

pub fn Club.call_off(self, game: ShownGame) {
  @organizer.send(Server.scores.call_off(game.id, Seen.of(game.status)))
}

// Draws a round of one game, which `team` has to have one side of, and settles it with their points
// first. An account on each side does the reporting and the confirming.
pub fn Club.play_round(self, team: [Str], ours: Int, theirs: Int) {
  game = copy @draw().games[0]
  (home, away) = sides(game)
  (own, rivals, final) = if home.has(team[0]) {
    (home, away, score(ours, theirs))
  } else {
    (away, home, score(theirs, ours))
  }

  expect team.all(name => own.has(name))
  reporter = own.first_where(name => @accounts.has(name)) else never
  confirmer = rivals.first_where(name => @accounts.has(name)) else never
  @report(reporter, game, final)
  @confirm(confirmer, game, final)
}

pub fn Club.set_finished(self, is_finished: Bool) {
  @organizer.send(Server.mixers.set_finished(@id, is_finished))
}

// Each line has a player's whole margin over their number of games, as in "Gus 8/3". That has to be
// the average that the table gives.
pub fn Club.averages(self) -> List<Text> {
  @organizer.send(Server.standings.list(@id)).map(row => {
    margin = row.scored - row.conceded
    expect row.average == if row.games > 0 { some(F64(margin) / F64(row.games)) } else { none }
    "{row.name} {margin}/{row.games}"
  })
}

pub fn Club.title_holders(self) -> List<Text> {
  @organizer.send(Server.standings.list(@id)).filter(row => row.holds_title).map(row => row.name)
}

// ## Guests

pub const locked = "Five wrong tries have locked this PIN. Ask the organizer for a new one."

pub fn Club.add_guest(self, name: Str, pin: Pin) {
  @organizer.send(Server.guests.add(@id, name, pin))
}

pub fn Club.bring_back(self, name: Str, pin: Pin) {
  removed = @organizer.send(Server.guests.removed(@id, name))
  @organizer.send(Server.guests.bring_back(@id, removed.id, pin))
}

fn seat_of(game: ShownGame, name: Str) -> Text {
  (game.home + game.away).first_where(it => it.name == name)?.id else panic("{name} isn't seated")
}

// Sends a call that tries a PIN from this person's phone. It returns "taken", or else the refusal.
fn Club.answer_to(self, name: Str, call: ExportCall<Refused?>) -> Text {
  (@person(name).send(call) catch refusal { return refusal.message })?.message else "taken"
}

// These two act on the latest game.
pub fn Club.report_as(self, name: Str, on: Str, pin: Pin, final: Score) -> Text {
  game = @latest_game()
  shown: Score? = if game.status is :reported(it, _) { it } else { none }
  @answer_to(on, Server.guest_scores.report(game.id, seat_of(game, name), shown, final, pin))
}

pub fn Club.confirm_as(self, name: Str, on: Str, pin: Pin, final: Score) -> Text {
  game = @latest_game()
  @answer_to(on, Server.guest_scores.confirm(game.id, seat_of(game, name), Seen.of(final), pin))
}

pub fn Club.take_over(self, name: Str, guest_id: Str, pin: Pin) -> Text {
  @answer_to(name, Server.takeover.take_over(@id, guest_id, pin))
}

pub fn Club.take_over_gus(self) {
  expect @take_over("Gustavo", @player("Gus").id, "0042") == "taken"
}

// ## Mixers that are under way

// Ann and Di beat Bo and Cy 11–7, and Ann and Cy lose 9–11 to Bo and Di. Ed then takes Di's place,
// and he and Cy beat Ann and Bo 11–2. The title takes two games.
pub fn after_three_games() -> Club {
  var club = club_of(four)
  club.play_round(["ann", "di"], 11, 7)
  club.play_round(["ann", "cy"], 9, 11)
  club.add("ed")
  club.mark("di", :resting)
  club.play_round(["ann", "bo"], 2, 11)
  club
}

// Ann organizes. She wins 11–5 with Di and 11–7 with Cy, and then she and Bo lose 0–11, which
// Cy reports. The title takes two games.
pub fn after_anns_loss() -> Club {
  club = club_of(four, courts: 1, host: "ann")
  club.play_round(["ann", "di"], 11, 5)
  club.play_round(["ann", "cy"], 11, 7)
  expect club.draw().games[0].away.map(it => it.name) == ["ann", "bo"]
  club.report("cy", club.anns_loss(), for_ann(0, 11))
  club
}

pub fn Club.anns_loss(self) -> ShownGame { copy @rounds()[2].games[0] }

// Ann and Bo have accounts, and Gus and Hal are guests. There's one court.
pub fn club_with_guests() -> Club {
  club = club_of(["Ann", "Bo"], courts: 1)
  club.add_guest("Gus", "0042")
  club.add_guest("Hal", "7391")
  club
}

// Draws until Ann and Gus play Bo and Hal.
pub fn before_the_game() -> Club {
  club = club_with_guests()
  for _ in 0..2 { _ = club.draw() }
  expect sides(club.latest_game()) == (["Hal", "Bo"], ["Gus", "Ann"])
  club
}

// A score in that game or in `anns_loss`, with the points of Ann's side first.
pub fn for_ann(ours: Int, theirs: Int) -> Score { score(theirs, ours) }

// Gus has played in round 1, and Gustavo has just joined.
pub fn before_the_takeover() -> Club {
  var club = club_with_guests()
  _ = club.draw()
  club.add("Gustavo")
  club
}

// ## On the page

pub fn Club.open(self, name: Str, screen: Str = "") -> BrowserTab {
  @person(name).open_tab("/mixers/{@id}{screen}")
}

// The page ignores a click on a button that has only just appeared, so this waits a little longer.
pub fn wait_for(tab: BrowserTab, text: Str) {
  expect becomes_true(3s, () => tab.has_text(css("body"), text))
  wait(1s)
}

// Every notice, and every reason that a form gives.
pub fn messages(tab: BrowserTab) -> List<Text> {
  tab.texts(css("#notices, .form-error, .field-error"))
}

// Reports the first game of `four` or `five`.
pub fn report_on(tab: BrowserTab, home: Str, away: Str) {
  tab.type("ann & di", home)
  tab.type("bo & cy", away)
  tab.click("Report score")
}

// Fills in a guest's dialog.
pub fn type_report(tab: BrowserTab, final: Score, pin: Str) {
  tab.type(css("dialog [name=away]"), "{final.away}")
  tab.type(css("dialog [name=home]"), "{final.home}")
  tab.type("Your PIN", pin)
}

// ## Calls whose arguments a test of every route can't make up

pub fn made_up_request() -> ShownRequest {
  ann = Person { id: "", name: "ann", is_me: false }
  ShownRequest { first: ann, second: Person { ..ann, name: "Hal" } }
}

pub fn try_guest_calls(caller: TestClient, game: GameId, guest_id: Str, pin: Pin) {
  _ = caller.post_call(Server.guest_scores.report(game, guest_id, none, score(11, 7), pin))
  _ = caller.post_call(Server.guest_scores.confirm(game, guest_id, Seen.of(score(11, 7)), pin))
  _ = caller.post_call(Server.takeover.take_over(game.mixer_id, guest_id, pin))
  _ = caller.post_call(Server.guests.add(game.mixer_id, "Hal", pin))
  _ = caller.post_call(Server.guests.bring_back(game.mixer_id, guest_id, pin))
  _ = caller.post_call(Server.pins.set_pin(game.mixer_id, guest_id, pin))
}
