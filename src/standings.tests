import test_tabs { css }
import server/scenarios
import ./club { after_three_games, club_of, four, score }
import ./main { play }
import ./scores

with scenarios

test "the table goes by average margin, and a latecomer on top doesn't hold the title"
    with test_tabs {
  play(() => {
    var club = after_three_games()
    club.person("ann").send(Server.scores.report(club.draw().games[0].id, none, score(11, 0)))
    club.add("flo")
    club.remove("bo")

    tab = club.open("cy", "/standings")
    expect tab.texts(css("tbody a")) == ["ed", "di", "cy", "ann", "bo", "flo"]
    expect tab.texts(css(".place")) == ["1", "2", "3", "4", "5", "–"]
    expect tab.texts(css(".average")) == ["+9.00", "+3.00", "+1.00", "−2.33", "−3.67", "–"]
    expect tab.texts(css("td:nth-child(4)")) == ["1–0", "2–0", "1–2", "1–2", "1–2", "0–0"]
    expect tab.texts(css("td:nth-child(5)")) == ["1", "2", "3", "3", "3", "0"]
    expect tab.texts(css("td:nth-child(6)")) == ["11–2", "22–16", "27–24", "22–29", "20–31", "0–0"]
    expect tab.texts(css(".short")) == ["1 game short", "2 games short"]
    expect tab.count(css(".bar.behind")) == 2
    for i, width in [50, 16, 5, 12, 20, 0] {
      expect tab.attribute(css("tbody tr:nth-child({i + 1}) .bar"), "style") is some(style)
        and style.replace(" ", "").contains("width:{width}%")
    }

    expect tab.texts(css("td:has(.crown) a")) == ["di"]
      and tab.texts(css("td:has(.you) a")) == ["cy"]
    expect tab.texts(css(".banner h2")) == ["di"]
      and tab.is_visible("+3.00 points a game, over 2 games")

    tab.click("di")
    expect tab.texts(css(".stats dd")) == ["+3.00", "2", "2–0", "22–16"]
    expect tab.texts(css(".game h3")) == ["Round 1 · Court 1", "Round 2 · Court 1"]
  })
}

test "nobody leads until someone has played the minimum" with test_tabs {
  play(() => {
    club = club_of(four)
    club.play_round(["ann", "di"], 11, 7)
    tab = club.open("ann", "/standings")
    expect tab.texts(css(".place")) == ["1", "1", "3", "3"]
    expect tab.is_visible("Nobody has qualified") and tab.is_visible("It takes 2 confirmed games.")
  })
}
