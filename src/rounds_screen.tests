// The Rounds screen. typing.tests has what it does with a half-typed score.
import test_tabs { BrowserTab, css }
import server/scenarios
import ./club { Club, club_of, five, four, score, wait_for }
import ./main { play }
import ./scores

with scenarios

test "earlier rounds can be looked up, and the organizer can call off their games" with test_tabs {
  play(() => {
    club = club_of(five)
    expect club.open("ed", "/rounds").is_visible("No rounds have been drawn yet.")
    (_, second) = (club.draw(), club.draw())
    tab = club.open("olga", "/rounds")
    expect tab.is_visible("Sitting out: {second.bench[0].name}")
    tab.click("Round 1")
    expect tab.is_visible("Sitting out: ed") and not tab.is_visible("Report score")
    tab.click("Options for Court 1 in round 1")
    tab.click("Call off this game")
    tab.click("Call it off")
    expect tab.is_visible("Called off")
    tab.click("Options for Court 1 in round 1")
    tab.click("Reopen this game")
    tab.click("Reopen it")
    expect tab.is_visible("No score yet")
    expect not club.open("ann", "/rounds").is_visible("Options for Court 1 in round 2")
  })
}

test "the organizer is told when calling off becomes final, and then isn't offered a way back"
    with test_tabs {
  play(() => {
    club = club_of(four)
    _ = club.draw()
    tab = club.open("olga", "/rounds?round=1")
    tab.click("Options for Court 1 in round 1")
    tab.click("Call off this game")
    expect tab.has_text(css("dialog"), "until the next draw. After that it's final")
    tab.click("Call it off")
    expect tab.is_visible("Options for Court 1 in round 1")
    _ = club.draw()
    wait_for(tab, "Round 2")
    expect tab.is_visible("Called off") and not tab.is_visible("Options for Court 1 in round 1")
  })
}

// ## Naming the round
// Every round has a Court 1, so the page has to say which round it means.

// There's one court, and round 1's report is waiting.
fn after_rounds(count: Int) -> Club {
  club = club_of(four, courts: 1)
  club.person("ann").send(Server.scores.report(club.draw().games[0].id, none, score(11, 7)))
  for _ in 1..count { _ = club.draw() }
  club
}

fn is_in_view(tab: BrowserTab, target: Str, width: Int, height: Int) -> Bool {
  tab.bounding_boxes(target).any(box => {
    0.0 <= box.x
      and box.x + box.width <= F64(width)
      and 0.0 <= box.y
      and box.y + box.height <= F64(height)
  })
}

test "on a phone, Rounds names the round that a link led to, and so does calling off its game"
    with test_tabs {
  play(() => {
    tab = after_rounds(6).open("olga")
    tab.resize(390, 800)
    round_1 = css("[role=tab], h3", showing: "Round 1")
    tab.click("Round 1 · Court 1")
    expect is_in_view(tab, round_1, 390, 800)
    tab.reload()
    expect is_in_view(tab, round_1, 390, 800)
    tab.click("Play")
    tab.back()
    expect is_in_view(tab, round_1, 390, 800)

    tab.click("Options for Court 1 in round 1")
    tab.click("Call off this game")
    expect tab.is_visible("Call off the game on Court 1 in round 1?")
  })
}

test "the shown round's number is in view at any width, wherever its tab is" with test_tabs {
  set_time_limit(2m)
  play(() => {
    club = after_rounds(12)
    tab = club.open("olga")
    for (width, height) in [(320, 568), (390, 800), (667, 375), (820, 1180), (1280, 800)] {
      for number in [1, 7, 12] {
        tab.resize(width, height)
        tab.visit("/mixers/{club.id}/rounds?round={number}")
        expect is_in_view(tab, css("[aria-selected=true]", text: "Round {number}"), width, height)

        // A window can also be turned, or made narrower, once the screen is there.
        tab.resize(320, 568)
        expect is_in_view(tab, css("h3", text: "Round {number} · Court 1"), 320, 568)
      }
    }
  })
}

test "a game's round is in view with it, however far down the screen it is" with test_tabs {
  play(() => {
    club = club_of([], courts: 6)
    for i in 0..24 { club.add_guest("Guest {i}", "0042") }
    for _ in 0..2 { _ = club.draw() }
    tab = club.open("olga", "/rounds?round=1")
    tab.resize(390, 800)
    tab.click("Options for Court 6 in round 1")
    expect is_in_view(tab, css("h3", text: "Round 1 · Court 6"), 390, 800)
  })
}

test "each of the organizer's questions about a game names its round and its court" with test_tabs {
  screen = each("", "/rounds?round=2")
  play(() => {
    club = club_of(four, courts: 1)
    _ = club.draw()
    id = club.draw().games[0].id
    tab = club.open("olga", screen)
    decide(tab, "Call off this game", "Call off the game", "Call it off")
    decide(tab, "Reopen this game", "Reopen the game", "Reopen it")
    for name in four {
      _ = club.person(name).post_call(Server.scores.report(id, none, score(11, 7)))
    }

    tab.reload()
    decide(tab, "Reopen this game", "Reopen the game", "Reopen it")
    decide(tab, "Cancel the correction", "Cancel the correction", "Cancel it")
  })
}

fn decide(tab: BrowserTab, choice: Str, question: Str, accept: Str) {
  tab.click("Options for Court 1 in round 2")
  tab.click(choice)
  expect tab.is_visible("{question} on Court 1 in round 2?")
  tab.click(accept)
}
