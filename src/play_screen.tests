// The Play screen, which tells each person where they stand.
import test_tabs { css }
import server/scenarios
import ./club { club_of, five, four, report_on, wait_for }
import ./main { play }

with scenarios

test "a draw tells each player their court and partner, or that they're next" with test_tabs {
  play(() => {
    club = club_of(five)
    (olga, cy, ed) = (club.open("olga"), club.open("cy"), club.open("ed"))
    expect olga.is_visible("5 present: 1 game, 1 sitting out")
    expect cy.is_visible("You're checked in") and not cy.is_visible("Draw round 1")
    olga.click("Draw round 1")
    wait_for(cy, "You're on Court 1")
    expect cy.is_visible("With bo, against ann & di") and cy.count(css(".game")) == 1
    wait_for(ed, "You're sitting this one out")
    expect ed.is_visible("As things stand, you play in round 2.")

    ed.click("Mark me resting")
    expect ed.is_visible("You're resting")
    report_on(cy, "3", "11")
    expect cy.is_visible("Your game is over")
    expect club.open("ann").is_visible("Check the score")
    wait_for(olga, "Reported by cy")
    expect not olga.is_visible("Take back round 1")
  })
}

test "the organizer is warned of a missing score, which can be settled later" with test_tabs {
  play(() => {
    club = club_of(five)
    olga = club.open("olga")
    olga.click("Draw round 1")
    olga.click("Draw round 2")
    expect olga.is_visible("1 game has no score yet")
    olga.click("Draw anyway")
    expect olga.texts(css("#earlier h3")) == ["Round 1 · Court 1"]
    olga.click("Finish mixer")
    expect olga.has_text(
      css("dialog"),
      "2 games have no confirmed score, and won't count. Nobody has",
    )
    expect not club.open("ed").is_visible("Still to be settled")

    benched = club.rounds()[1].bench[0].name
    report_on(club.open(benched), "11", "5")
    opponent = club.open(if benched is "ann" | "di" { "bo" } else { "ann" })
    expect opponent.is_visible("An earlier game's score is waiting for you")
    opponent.click("Confirm score")
    expect not opponent.is_visible("Still to be settled")
  })
}

test "the organizer takes a round back, and is told why there's no draw" with test_tabs {
  play(() => {
    club = club_of(four)
    _ = club.draw()
    club.mark("di", :resting)
    olga = club.open("olga")
    olga.click("Take back round 1")
    olga.click("Take it back")
    expect olga.count(css(".game")) == 0 and olga.is_disabled("Draw round 1")
    expect olga.is_visible("It takes four players who are present to make a game.")
  })
}
