// The line for the next round.
import test_tabs { css }
import server/scenarios
import ./club { club_of, five, report_on }
import ./main { play }

with scenarios

test "the line goes by games played, and says who is sure of a seat" with test_tabs {
  play(() => {
    var club = club_of(five, courts: 1)
    _ = club.draw()
    tab = club.open("ann")
    expect tab.texts(css(".line .name")) == ["ed", "ann", "bo", "cy", "di"]
    expect tab.texts(css(".line small")) == ["0 games", "1 game", "1 game", "1 game", "1 game"]
    expect tab.texts(css(".line .badge")) == ["Plays", "Maybe", "Maybe", "Maybe", "Maybe"]

    for name in ["bo", "cy", "di"] { club.mark(name, :resting) }
    for name in ["flo", "gus", "hal"] { club.add(name) }
    report_on(tab, "11", "3")
    expect tab.texts(css(".line .name")) == ["ed", "flo", "gus", "hal", "ann"]
    expect tab.texts(css(".line .badge")) == ["Plays", "Plays", "Plays", "Plays", "Sits"]
    expect tab.is_visible("As things stand, you sit out round 2.")
  })
}

test "after the last round that a mixer can have, nobody is promised another" with test_tabs {
  set_time_limit(2m)
  play(() => {
    club = club_of(five)
    for number in 1..60 { club.organizer.send(Server.draws.draw(club.id, number)) }
    tab = club.open(club.draw().bench[0].name)
    expect not tab.has_text(css(".banner"), "play in round 61")
    expect tab.is_visible("A mixer can have up to 60 rounds.")
    expect tab.texts(css(".line .badge")) == ["Sits", "Sits", "Sits", "Sits", "Sits"]
  })
}
