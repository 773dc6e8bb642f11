// The organizer asks for two players to have a game together. Olga organizes and doesn't play.
import tasks
import test_tabs { BrowserTab, css }
import server/scenarios { becomes_true, kill, start, wait }
import ./club { club_of, score, wait_for }
import ./draws
import ./main { play }
import ./schedule { ShownRound, Status }
import ./scores

with scenarios

const eight: [Str] = ["Ann", "Bo", "Cy", "Di", "Ed", "Flo", "Gus", "Hal"]

test "only the organizer asks or withdraws, for two current players, until the mixer finishes" {
  play(() => {
    club = club_of(eight[..4])
    [ann, bo, cy, di] = eight[..4].map(name => club.id_of(name)) else never
    club.leave("Di")
    expect club.ask("Ann", "Ann") fails e and e.message == "Choose two different players."
    for (first, second) in [(ann, di), (di, ann), (ann, club.id_of("olga"))] {
      expect club.organizer.send(Server.requests.ask(club.id, first, second)) fails e
        and e.message == "That player isn't in this mixer any more."
    }

    as_ann = club.person("Ann")
    expect as_ann.send(Server.requests.ask(club.id, ann, bo)) fails e and e.kind is :forbidden
    expect club.request() is none

    club.ask("Ann", "Bo")
    shown = as_ann.send(Server.requests.waiting(club.id)) else never
    expect as_ann.send(Server.requests.withdraw(club.id, Seen.of(shown))) fails e
      and e.kind is :forbidden
    club.set_finished(true)
    expect club.organizer.send(Server.requests.ask(club.id, ann, cy)) fails e
      and e.message.contains("has finished")
    expect club.request() == "Ann & Bo"
    club.withdraw()
    expect club.request() is none
  })
}

test "a request is dropped when either player goes, and rejoining doesn't bring it back" {
  play(() => {
    var club = club_of(eight[..4])
    club.ask("Ann", "Bo")
    club.leave("Cy")
    club.mark("Ann", :resting)
    expect club.request() == "Ann & Bo"

    (actor, leaver) = each(("Bo", "Bo"), ("olga", "Ann"))
    club.person(actor).send(club.removal_of(leaver))
    club.add(leaver)
    expect club.request() is none
  })
}

test "a new request replaces the old one, and a late withdrawal doesn't take it away" {
  play(() => {
    club = club_of(eight[..4])
    club.ask("Ann", "Bo")
    seen = Seen.of(club.organizer.send(Server.requests.waiting(club.id)) else never)
    club.ask("Cy", "Di")
    expect club.organizer.send(Server.requests.withdraw(club.id, seen)) fails e
      and e.code == "changed_elsewhere"
    expect club.request() == "Cy & Di"
    club.withdraw()
    expect club.organizer.send(Server.requests.withdraw(club.id, seen)) fails e
      and e.message == "That request isn't waiting any more."
  })
}

test "a request follows a takeover, unless its two players become one" {
  play(() => {
    club = club_of(["Ann", "Gustavo"])
    club.add_guest("Gus", "0042")
    (first, second, afterward) = each(
      ("Ann", "Gus", some("Ann & Gustavo")),
      ("Ann", "Gustavo", some("Ann & Gustavo")),
      ("Gustavo", "Ann", some("Gustavo & Ann")),
      ("Gus", "Gustavo", none),
    )
    club.ask(first, second)
    club.take_over_gus()
    expect club.request() == afterward
    club.leave("Gustavo")
    expect club.request() is none
  })
}

// ## The draw

fn teams_of(drawn: ShownRound) -> List<List<Text>> {
  drawn.games.flat_map(game => [game.home, game.away].map(team => team.map(it => it.name).sorted()))
}

fn partner_of(name: Str, drawn: ShownRound) -> Text? {
  team = try teams_of(drawn).first_where(it => it.has(name))
  team.first_where(it => it != name)
}

test "round 1 has any two of eight as a team, and their request is then done" {
  set_time_limit(2m)
  play(() => {
    club = club_of(eight)
    for first in eight {
      for second in eight.filter(name => name != first) {
        club.ask(first, second)
        drawn = club.draw()
        expect partner_of(first, drawn) == second and club.request() is none
        club.take_back(drawn.id)
      }
    }
  })
}

test "a request comes before the longest wait" {
  play(() => {
    club = club_of(eight[..6], courts: 1)
    first = club.draw()
    club.take_back(first.id)
    [one, other] = first.bench.map(it => it.name) else never
    club.ask(one, other)
    again = club.draw()
    expect partner_of(one, again) == other
    expect again.bench.size == 2 and again.bench.all(it => partner_of(it.name, first) is not none)
  })
}

test "a request comes before the least frequent partner, who is next" {
  play(() => {
    club = club_of(eight[..4], courts: 1)
    (first, second) = (club.draw(), club.draw())
    club.ask("Ann", partner_of("Ann", first) else never)
    expect teams_of(club.draw()).sorted() == teams_of(first).sorted()
    partners = [first, second, club.draw()].filter_map(drawn => partner_of("Ann", drawn))
    expect partners.sorted() == ["Bo", "Cy", "Di"]
  })
}

test "a request waits for a resting player, through a restart" {
  play(() => {
    var club = club_of(eight)
    club.add("Ida")
    club.mark("Bo", :resting)
    club.ask("Ann", "Bo")
    expect teams_of(club.draw()).flat_map(team => team).sorted()
      == ["Ann", "Cy", "Di", "Ed", "Flo", "Gus", "Hal", "Ida"]
    kill()
    start([])
    expect club.request() == "Ann & Bo"
    club.mark("Bo", :present)
    club.mark("Cy", :resting)
    expect partner_of("Ann", club.draw()) == "Bo" and club.request() is none
  })
}

test "two who have just been partners wait a round, and the rounds so far stay as they are" {
  play(() => {
    club = club_of(eight[..4], courts: 1)
    first = club.draw()
    club.person("Ann").send(Server.scores.report(first.games[0].id, none, score(11, 6)))
    (partner, before) = (partner_of("Ann", first) else never, club.rounds())
    club.ask("Ann", partner)
    club.withdraw()
    club.ask("Ann", partner)
    expect club.rounds() == before
    expect partner_of("Ann", club.draw()) != partner and club.request() == "Ann & {partner}"
    expect partner_of("Ann", club.draw()) == partner and club.request() is none
  })
}

test "taking their round back brings a request back, and calling off their game doesn't" {
  play(() => {
    club = club_of(eight.filter(name => name != "Gus"))
    club.add_guest("Gus", "0042")
    club.ask("Ann", "Gus")
    first = club.draw()
    expect partner_of("Ann", first) == "Gus" and club.request() is none
    club.take_back(first.id)
    expect club.request() == "Ann & Gus"

    club.ask("Cy", "Di")
    expect club.request() == "Cy & Di"
    again = club.draw()
    expect partner_of("Cy", again) == "Di"
    game = again.games.first_where(it => (it.home + it.away).any(player => player.name == "Cy"))
      else never
    club.organizer.send(Server.scores.call_off(game.id, Seen.of(Status.in_play)))
    expect club.request() is none

    club.take_back(club.draw().id)
    expect club.request() is none
    club.take_back(again.id)
    expect club.request() == "Cy & Di"
  })
}

test "it doesn't come back once another has been made, or either player has gone" {
  play(() => {
    var club = club_of(eight)
    club.ask("Ann", "Bo")
    first = club.draw()
    club.ask("Cy", "Di")
    club.take_back(first.id)
    expect club.request() == "Cy & Di"

    again = club.draw()
    if each(false, true) {
      club.ask("Ed", "Flo")
      club.withdraw()
    } else {
      club.leave("Di")
      club.add("Di")
    }

    club.take_back(again.id)
    expect club.request() is none
  })
}

test "a request that's withdrawn leaves no trace on the draw" {
  play(() => {
    club = club_of(eight)
    first = club.draw()
    club.take_back(first.id)
    expect partner_of("Ann", first) != "Bo"
    club.ask("Ann", "Bo")
    club.withdraw()
    expect club.draw().games.map(game => (game.court, game.home, game.away))
      == first.games.map(game => (game.court, game.home, game.away))
  })
}

test "of a request, a draw and a player leaving at once, the request is met, waits or goes" {
  play(() => {
    club = club_of(eight[..5], courts: 1)
    (ann, ed, does_leave) = (club.id_of("Ann"), club.id_of("Ed"), each(false, true))
    leaving = club.removal_of("Ed")
    simulate(only: [], () => {
      _ = tasks.map_index(2 + Int(does_leave), i => match i {
        0 => club.organizer.post_call(Server.requests.ask(club.id, ann, ed))
        1 => club.organizer.post_call(Server.draws.draw(club.id, 1))
        else => club.person("Ed").post_call(leaving)
      })

      drawn = copy club.rounds()[0]
      expect (club.request() is none) == (does_leave or partner_of("Ann", drawn) == "Ed")
      club.take_back(drawn.id)
      expect (club.request() is none) == does_leave
    })
  })
}

// ## On Players

fn ask_on(tab: BrowserTab, first: Str, second: Str) {
  tab.click("Ask for a game together")
  tab.type("Player", first)
  tab.type("Partner", second)
  tab.press("tab")  // This closes the list, which hangs over the buttons.
  tab.click("Put them down")
  wait(1s)
}

test "everyone sees the request on Players, until the round that meets it" with test_tabs {
  play(() => {
    club = club_of(eight)
    (olga, cy) = (club.open("olga", "/players"), club.open("Cy", "/players"))
    expect cy.count(css(".request")) == 0 and not cy.is_visible("Ask for a game together")
    ask_on(olga, "Ann", "Bo")
    expect olga.count(css("dialog")) == 0
    wait_for(cy, "Ann and Bo are down for a game together")
    expect olga.is_visible("Withdraw") and not cy.is_visible("Withdraw")

    drawn = club.draw()
    expect partner_of("Ann", drawn) == "Bo"
    expect becomes_true(3s, () => cy.count(css(".request")) == 0)
    club.take_back(drawn.id)
    wait_for(cy, "Ann and Bo are down for a game together")
  })
}

test "the organizer replaces and withdraws a request, and is told why one is refused"
    with test_tabs {
  play(() => {
    club = club_of(eight[..4])
    club.add_guest("Gus", "0042")
    club.mark("Di", :resting)
    club.ask("Ann", "Bo")
    tab = club.open("olga", "/players")
    for (second, reason) in [
      ("Cy", "Choose two different players."),
      ("Zed", "Choose one of the players."),
    ] {
      ask_on(tab, "Cy", second)
      expect tab.is_visible(reason)
      expect tab.has_text(css("dialog"), "This replaces the request for Ann and Bo.")
      tab.click("Cancel")
    }

    tab.click("Ask for a game together")
    for (field, name) in [("Player", "Gus"), ("Partner", "Di")] {
      tab.click(field)
      expect tab.texts(css("[role=option]")) == ["Ann", "Bo", "Cy", "Di", "Gus"]
      tab.click(css("[role=option]", text: name))
    }

    tab.click("Put them down")
    expect tab.texts(css(".request p")) == ["Gus and Di are down for a game together"]
    club.set_finished(true)
    expect becomes_true(3s, () => not tab.is_visible("Ask for a game together"))
    tab.click("Withdraw")
    expect tab.count(css(".request")) == 0 and club.request() is none
  })
}

test "two players who have the same name can be asked for" with test_tabs {
  play(() => {
    var club = club_of([])
    club.add_guest("Ann", "0042")
    club.add("Ann")
    tab = club.open("olga", "/players")
    tab.click("Ask for a game together")
    for (field, place) in [("Player", 2), ("Partner", 1)] {
      tab.type(field, "an")
      for _ in 0..place { tab.press("arrowdown") }
      tab.press("enter")
    }

    tab.click("Put them down")
    asked = club.organizer.send(Server.requests.waiting(club.id)) else panic("there's no request")
    expect [asked.second.id, asked.first.id] == club.players().map(it => it.id)
  })
}
