// A mixer with people in it, for the scenes in other files.
import calls { Seen }
import test_tabs { BrowserTab }
import server/scenarios { TestClient }
import ./account { joined }
import ./draws
import ./guest { Pin }
import ./guests
import ./mixer { Attendance }
import ./mixers { friday }
import ./requests
import ./roster { Player }
import ./schedule { ShownGame, ShownRound }

pub const four: [Str] = ["ann", "bo", "cy", "di"]
pub const five: [Str] = ["ann", "bo", "cy", "di", "ed"]

// Olga is the organizer, and doesn't play.
pub data Club { id: Text, code: Text, olga: TestClient, players: Map<Text, TestClient> = Map() }

// Everyone who is named joins as present.
pub fn club_of(names: [Str], courts: Int = 2) -> Club {
  olga = joined("olga")
  id = olga.send(Server.mixers.host(friday(), courts))
  var club = Club { id, code: olga.send(Server.mixers.one(id)).code, olga }
  for name in names { club.add(name) }
  club
}

pub fn Club.add(edit self, name: Str) {
  player = joined(name)
  _ = player.send(Server.roster.join(@code, :present))
  @players[name] = player
}

pub fn Club.add_guest(self, name: Str, pin: Pin) { @olga.send(Server.guests.add(@id, name, pin)) }

pub fn Club.bring_back(self, name: Str, pin: Pin) {
  removed = @olga.send(Server.guests.removed(@id, name))
  @olga.send(Server.guests.bring_back(@id, removed.id, pin))
}

// Returns the current player who has that name, whether or not they're a guest.
pub fn Club.player(self, name: Str) -> Player {
  @olga.send(Server.roster.list(@id)).first_where(it => it.name == name)
    else panic("{name} isn't playing")
}

pub fn Club.person(self, name: Str) -> TestClient {
  if name == "olga" { @olga } else { @players.get(name) else panic("{name} hasn't joined") }
}

pub fn Club.id_of(self, name: Str) -> Text { @person(name).send(Server.mixers.one(@id)).my_id }

pub fn Club.attendance_of(self, name: Str) -> Attendance? {
  @person(name).send(Server.mixers.one(@id)).my_attendance
}

pub fn Club.mark(self, name: Str, attendance: Attendance) {
  @person(name).send(Server.roster.mark(@id, @id_of(name), attendance))
}

pub fn Club.open(self, name: Str, screen: Str = "") -> BrowserTab {
  @person(name).open_tab("/mixers/{@id}{screen}")
}

pub fn Club.rounds(self) -> List<ShownRound> { @olga.send(Server.schedule.rounds(@id)) }

pub fn Club.draw(self) -> ShownRound {
  count = @rounds().size
  @olga.send(Server.draws.draw(@id, count + 1))
  copy @rounds()[count]
}

pub fn Club.first_game(self) -> ShownGame { copy @rounds()[0].games[0] }

pub fn Club.ask(self, first: Str, second: Str) {
  @olga.send(Server.requests.ask(@id, @player(first).id, @player(second).id))
}

pub fn Club.withdraw(self) {
  shown = @olga.send(Server.requests.waiting(@id)) else panic("there's no request")
  @olga.send(Server.requests.withdraw(@id, Seen.of(shown)))
}

// The request that's waiting, as in "Ann & Bo".
pub fn Club.request(self) -> Text? {
  @olga.send(Server.requests.waiting(@id)).map(it => "{it.first.name} & {it.second.name}")
}
