// Every round has a Court 1, so the page has to say which round it means.
import test_tabs { BrowserTab, css }
import server/scenarios
import ./club { Club, club_of, four }
import ./main { play }
import ./scores { score }

with scenarios

// There's one court, and round 1's report is waiting.
fn after_rounds(count: Int) -> Club {
  club = club_of(four, courts: 1)
  club.person("ann").send(Server.scores.report(club.draw().games[0].id, none, score(11, 7)))
  for _ in 1..count { _ = club.draw() }
  club
}

fn is_in_view(tab: BrowserTab, target: Str, width: Int, height: Int) -> Bool {
  tab.bounding_boxes(target).any(box => {
    0.0 <= box.x
      and box.x + box.width <= F64(width)
      and 0.0 <= box.y
      and box.y + box.height <= F64(height)
  })
}

test "on a phone, Rounds names the round that a link led to, and so does calling off its game"
    with test_tabs {
  play(() => {
    tab = after_rounds(6).open("olga")
    tab.resize(390, 800)
    round_1 = css("[role=tab], h3", showing: "Round 1")
    tab.click("Round 1 · Court 1")
    expect is_in_view(tab, round_1, 390, 800)
    tab.reload()
    expect is_in_view(tab, round_1, 390, 800)
    tab.click("Play")
    tab.back()
    expect is_in_view(tab, round_1, 390, 800)

    tab.click("Options for Court 1 in round 1")
    tab.click("Call off this game")
    expect tab.is_visible("Call off the game on Court 1 in round 1?")
  })
}
