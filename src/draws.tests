import tasks
import server/scenarios { kill, start }
import ./account { signed_in }
import ./club { club_of, five, four }
import ./courts
import ./main { play }

with scenarios

test "whoever sat out plays next, a latecomer goes first, and a resting player isn't drawn" {
  play(() => {
    var club = club_of(five)
    first = club.draw()
    expect first.games.map(game => game.court) == ["Court 1"]
    expect first.bench.map(it => it.name) == ["ed"]

    club.add("flo")
    club.mark("ann", :resting)
    second = club.draw()
    seated = (second.games[0].home + second.games[0].away).map(it => it.name)
    expect seated.has("ed") and seated.has("flo") and not seated.has("ann")
    expect second.bench.size == 1 and second.bench[0].name != "ann"
  })
}

test "a draw needs four present players and an open court, and skips a closed one" {
  play(() => {
    club = club_of(four)
    club.mark("di", :resting)
    expect club.draw() fails e
      and e.message == "It takes four players who are present to make a game."
    club.mark("di", :present)
    club.organizer.send(Server.courts.set_open(club.id, "Court 1", false))
    expect club.draw().games[0].court == "Court 2"
    club.organizer.send(Server.courts.remove(club.id, "Court 2"))
    expect club.draw() fails e and e.message == "No court is open."
  })
}

test "three devices that draw at once make one round" {
  play(() => {
    club = club_of(four)
    replies = tasks.map_index(3, _ => club.organizer.post_call(Server.draws.draw(club.id, 1)))
    expect replies.count(reply => reply.contains("Round 2 is next.")) == 2
    expect club.rounds().size == 1
  })
}

test "a draw lasts through a restart, and isn't made twice when it's sent again" {
  play(() => {
    club = club_of(five)
    same_call = club.organizer.with_header("idempotency-key", "first-draw")
    same_call.send(Server.draws.draw(club.id, 1))
    drawn = club.rounds()
    kill()
    start([])
    same_call.send(Server.draws.draw(club.id, 1))
    expect club.rounds() == drawn
  })
}

test "only the organizer draws, or takes a round back, and only the latest" {
  play(() => {
    club = club_of(five)
    (first, second, ann) = (club.draw(), club.draw(), club.person("ann"))
    expect ann.send(Server.draws.draw(club.id, 3)) fails e and e.kind is :forbidden
    expect ann.send(Server.draws.take_back(club.id, second.id)) fails e and e.kind is :forbidden
    expect club.take_back(first.id) fails e and e.message.contains("isn't the latest round")

    club.take_back(second.id)
    again = club.draw()
    expect again.number == 2 and again.games[0].home == second.games[0].home
    expect club.take_back(second.id) fails e and e.message.contains("isn't the latest round")
  })
}

test "neither a removed player nor the site's admin can draw" {
  play(() => {
    club = club_of(five)
    club.remove("ed")
    for outsider in [club.person("ed"), signed_in("admin")] {
      expect outsider.send(Server.draws.draw(club.id, 1)) fails e and e.kind is :not_found
    }
  })
}
