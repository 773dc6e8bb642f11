import tasks
import test_tabs { css }
import server/scenarios
import ./club { club_of, score, sides }
import ./main { play }
import ./mixers

with scenarios

test "the organizer adds, closes and removes courts" with test_tabs {
  play(() => {
    tab = club_of([]).open("olga", "/setup")
    tab.type("New court", " court 2")
    tab.click("Add court")
    expect tab.is_visible("There's already a court with that name.")
    tab.type("New court", "By the fence")
    tab.click("Add court")
    expect tab.has_text(css("main"), "3 open, with room for 12 players.")

    tab.click("Court 2 is open")
    tab.click("Remove Court 1")
    expect tab.texts(css(".list small")) == ["Closed", "Open"]
    expect tab.is_checked("By the fence is open") and not tab.is_checked("Court 2 is open")
    expect tab.has_text(css("main"), "1 open, with room for 4 players.")
  })
}

test "a removed court's game keeps its name and takes its score, and the next round has the new one"
    with test_tabs {
  play(() => {
    club = club_of(["Ann", "Bo", "Cy", "Di", "Ed", "Flo", "Gus", "Hal"])
    (home, away) = sides(club.draw().games[0])
    tab = club.open("olga", "/setup")
    tab.click("Remove Court 1")
    tab.type("New court", "Annex")
    tab.click("Add court")

    club.report(home[0], club.first_game(), score(11, 6))
    club.confirm(away[0], club.first_game(), score(11, 6))
    tab.click("Rounds")
    expect tab.texts(css(".game h3")) == ["Round 1 · Court 1", "Round 1 · Court 2"]
    expect tab.texts(css(".game .badge")) == ["Confirmed", "No score yet"]
    expect club.draw().games.map(game => game.court) == ["Court 2", "Annex"]
  })
}

test "a player isn't offered the setup, and can't change the courts" with test_tabs {
  play(() => {
    club = club_of(["ann"])
    tab = club.open("ann", "/setup")
    expect tab.is_visible("Only the organizer, olga, can change the setup.")
    expect not tab.is_visible("Setup")
    for call in [
      Server.courts.add(club.id, "Mine"),
      Server.courts.set_open(club.id, "Court 1", false),
      Server.courts.remove(club.id, "Court 1"),
    ] {
      expect club.person("ann").send(call) fails e
        and e.message == "Only the organizer can do that."
    }
  })
}

test "courts that are added at once are all kept, up to the limit" {
  play(() => {
    club = club_of([])
    replies =
      tasks.map_index(23, i => club.organizer.post_call(Server.courts.add(club.id, "Extra {i}")))
    expect replies.count(reply => reply.contains("A mixer can have up to 24 courts.")) == 1
    expect club.organizer.send(Server.mixers.one(club.id)).courts.size == 24
  })
}
