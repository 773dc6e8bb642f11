// The organizer asks for two players to have a game together. Olga organizes and doesn't play.
import server/scenarios
import ./club { Club, club_of }
import ./guests
import ./main { play }
import ./mixers
import ./roster

with scenarios

const eight: [Str] = ["Ann", "Bo", "Cy", "Di", "Ed", "Flo", "Gus", "Hal"]

test "only the organizer asks or withdraws, for two current players, until the mixer finishes" {
  play(() => {
    club = club_of(eight[..4])
    [ann, bo, cy, di] = eight[..4].map(name => club.id_of(name)) else never
    club.person("Di").send(Server.roster.remove(club.id, di))
    expect club.ask("Ann", "Ann") fails e and e.message == "Choose two different players."
    for (first, second) in [(ann, di), (di, ann), (ann, club.id_of("olga"))] {
      expect club.olga.send(Server.requests.ask(club.id, first, second)) fails e
        and e.message == "That player isn't in this mixer any more."
    }

    as_ann = club.person("Ann")
    expect as_ann.send(Server.requests.ask(club.id, ann, bo)) fails e and e.kind is :forbidden
    expect club.request() is none

    club.ask("Ann", "Bo")
    shown = as_ann.send(Server.requests.waiting(club.id)) else never
    expect as_ann.send(Server.requests.withdraw(club.id, Seen.of(shown))) fails e
      and e.kind is :forbidden
    club.olga.send(Server.mixers.set_finished(club.id, true))
    expect club.olga.send(Server.requests.ask(club.id, ann, cy)) fails e
      and e.message.contains("has finished")
    expect club.request() == "Ann & Bo"
    club.withdraw()
    expect club.request() is none
  })
}

test "a request is dropped when either player goes, and rejoining doesn't bring it back" {
  play(() => {
    club = club_of(eight[..4])
    club.ask("Ann", "Bo")
    club.person("Cy").send(Server.roster.remove(club.id, club.id_of("Cy")))
    club.mark("Ann", :resting)
    expect club.request() == "Ann & Bo"

    (actor, leaver) = each(("Bo", "Bo"), ("olga", "Ann"))
    club.person(actor).send(Server.roster.remove(club.id, club.id_of(leaver)))
    _ = club.person(leaver).send(Server.roster.join(club.code, :present))
    expect club.request() is none
  })
}

test "a new request replaces the old one, and a late withdrawal doesn't take it away" {
  play(() => {
    club = club_of(eight[..4])
    club.ask("Ann", "Bo")
    seen = Seen.of(club.olga.send(Server.requests.waiting(club.id)) else never)
    club.ask("Cy", "Di")
    expect club.olga.send(Server.requests.withdraw(club.id, seen)) fails e
      and e.code == "changed_elsewhere"
    expect club.request() == "Cy & Di"
    club.withdraw()
    expect club.olga.send(Server.requests.withdraw(club.id, seen)) fails e
      and e.message == "That request isn't waiting any more."
  })
}

test "a request follows a takeover, unless its two players become one" {
  play(() => {
    club = club_of(["Ann", "Gustavo"])
    club.add_guest("Gus", "0042")
    (first, second, afterward) = each(
      ("Ann", "Gus", some("Ann & Gustavo")),
      ("Ann", "Gustavo", some("Ann & Gustavo")),
      ("Gustavo", "Ann", some("Gustavo & Ann")),
      ("Gus", "Gustavo", none),
    )
    club.ask(first, second)
    gustavo = club.person("Gustavo")
    expect gustavo.send(Server.guests.take_over(club.id, club.player("Gus").id, "0042")) is none
    expect club.request() == afterward
    gustavo.send(Server.roster.remove(club.id, club.id_of("Gustavo")))
    expect club.request() is none
  })
}
