// A score is half typed while the mixer goes on.
import calls { Edit, Seen }
import random
import test_tabs { BrowserTab, css }
import server/scenarios { wait }
import ./account
import ./club { Club, club_of, club_with_guests, five, four, score, wait_for }
import ./main { play }
import ./pins
import ./round { GameId }
import ./schedule { ShownReport, ShownRound }
import ./scores

with scenarios

test "a half-typed score doesn't carry over to the next round's game" with test_tabs {
  play(() => {
    club = club_of(four)
    _ = club.draw()
    tab = club.open("ann")
    tab.type("ann & di", "11")
    _ = club.draw()
    wait_for(tab, "With cy, against")
    if each(false, true) { tab.reload() }
    expect tab.value(css(".banner + .game [name=home]")) == ""
  })
}

test "a half-typed score stays in its own game's form through a draw" with test_tabs {
  play(() => {
    club = club_of(four)
    _ = club.draw()
    tab = club.open("bo")
    tab.type("ann & di", "11")
    _ = club.draw()
    wait_for(tab, "Still to be settled")
    expect tab.value("ann & di") == "11"
    for side in ["home", "away"] { expect tab.value(css(".banner + .game [name={side}]")) == "" }

    tab.type("bo & cy", "7")
    tab.press_in("bo & cy", "enter")
    expect club.rounds().map(drawn => drawn.games[0].status)
      == [:reported(score(11, 7), "bo"), :in_play]
  })
}

// ## Typing at random
// Each box has to hold just what Bo typed for its own game, and the one that he's in has to keep
// the focus.

table Move    | weight: F64 {
  type_points | 4.0
  draw        | 3.0
  take_back   | 2.0
  hear_report | 1.0
}

data ScoreBox { game: GameId, label: Text, text: Text = "" }

test "a score's boxes keep what was typed for their game, on every screen" (seed: Int)
    with test_tabs {
  set_time_limit(5m)
  screen = each("", "/rounds", "/standings/BO")
  play(() => {
    club = club_of(five)
    var rng = random.new(seed), boxes = boxes_of(club.draw()), focused = ""
    tab = club.open("bo", screen.replace("BO", club.id_of("bo")))
    for _ in 0..12 {
      rounds = club.rounds()
      match Move.all[rng.weighted(Move.all.map(move => move.weight)) else never] {
        :type_points => for edit box in boxes {
          if not tab.is_visible(box.label) or rng.chance(0.5) { continue }
          box.text = "{rng.below(22)}"
          tab.click(box.label)
          tab.type(box.label, box.text)
          focused = box.label
        }
        // No team repeats in four rounds, so a label names just one box.
        :draw => if rounds.size < 4 { boxes += boxes_of(club.draw()) }
        :take_back => if rounds is [_, .., last] and last.games[0].status is :in_play {
          club.take_back(last.id)
          boxes.retain(box => box.game.round_id != last.id)
        }
        :hear_report => {
          game = rounds[rng.below(rounds.size)].games[0]
          if game.status is not :in_play { continue }
          rival = if game.home.any(player => player.name == "bo") {
            game.away[0]
          } else {
            game.home[0]
          }

          club.person(rival.name).send(Server.scores.report(game.id, none, score(11, 3)))
          for edit box in boxes {
            if box.game == game.id { box.text = "" }
          }
        }
      }

      wait(3s)
      for box in boxes {
        expect (if tab.is_visible(box.label) { tab.value(box.label) } else { "" }) == box.text
        if box.label == focused and box.text != "" { expect tab.is_focused(box.label) }
      }

      if tab.is_visible("That's not right") {
        tab.click("That's not right")
        focused = ""
      }
    }
  })
}

fn boxes_of(drawn: ShownRound) -> List<ScoreBox> {
  game = drawn.games[0]
  [game.home, game.away].map(team => ScoreBox {
    game: game.id,
    label: team.map(it => it.name).join(" & "),
  })
}

// ## Changes to other players

type Change = rest | rename | new_pin | remove | bring_back | take_over | account_leaves

// Ann, Bo, Cy and the guest Gus are in round 1, and Ed has joined since.
fn in_round_one() -> Club {
  var club = club_of(["Ann", "Bo", "Cy"], courts: 1)
  club.add_guest("Gus", "0042")
  _ = club.draw()
  club.add("Ed")
  club
}

fn make_change(edit club: Club, change: Change) {
  match change {
    :take_over => {
      club.add("Gustavo")
      club.take_over_gus()
    }
    :remove => club.remove("Gus")
    :bring_back => club.bring_back("Gus", "0042")
    :new_pin => club.organizer.send(Server.pins.set_pin(club.id, club.player("Gus").id, "0042"))
    :rest => club.mark("Bo", :resting)
    :account_leaves => club.leave("Bo")
    :rename => _ = club.person("Bo").send(Server.account.rename(Edit.of("Bo", "Bob")))
  }

  wait(3s)
}

test "Rounds keeps a half-typed score through a draw, though one of its game's players has changed"
    with test_tabs {
  (change, is_draw_first) = (each(Change.take_over, :remove, :rename), each(false, true))
  play(() => {
    var club = in_round_one()
    tab = club.open("Ann", "/rounds")
    (home, away) = (css("[name=home]"), css("[name=away]"))
    tab.type(home, "11")
    tab.type(away, "6")
    if not is_draw_first { make_change(edit club, change) }
    _ = club.draw()
    wait(3s)
    if is_draw_first { make_change(edit club, change) }

    expect tab.texts(css("[aria-selected=true]")) == ["Round 1"]
    expect tab.value(home) == "11" and tab.value(away) == "6"
    tab.click("Report score")
    expect club.first_game().status == :reported(score(11, 6), "Ann")
    expect tab.texts(css("[aria-selected=true]")) == ["Round 2"]
  })
}

test "Rounds doesn't go back to a game that was typed in, once it's been scored" with test_tabs {
  play(() => {
    club = in_round_one()
    (tab, game) = (club.open("Ann", "/rounds"), club.first_game())
    tab.type(css("[name=home]"), "11")
    _ = club.draw()
    for name in ["Bo", "Cy", "Ann"] {
      _ = club.person(name).post_call(Server.scores.report(game.id, none, score(11, 6)))
    }

    club.reopen(club.first_game())
    wait(3s)
    expect tab.texts(css("[aria-selected=true]")) == ["Round 2"]
  })
}

type Form = first_report | dispute | correction | for_guest

// Ann and Hal play Bo and Gus. Those two go through every change, on each screen that has the game.
test "no change to another player loses a half-typed score, in any form on any screen"
    with test_tabs {
  set_time_limit(5m)
  form = each(Form.first_report, :dispute, :correction, :for_guest)
  screen = each("", "/rounds", "/standings/ANN", "/standings/BO", "/standings/GUS")
  is_draw_first = each(true, false)
  play(() => {
    var club = club_with_guests()
    id = club.draw().games[0].id
    for name in ["Ed", "Flo"] { club.add(name) }
    if form is :dispute | :correction {
      club.person("Bo").send(Server.scores.report(id, none, score(11, 3)))
    }

    if form is :correction {
      club.person("Ann").send(Server.scores.confirm(id, Seen.of(score(11, 3))))
      club.reopen(club.first_game())
    }

    var address = Text(screen)
    for name in ["Ann", "Bo", "Gus"] {
      address = address.replace(name.upper_ascii(), club.player(name).id)
    }

    tab = club.open("Ann", address)
    if form is :dispute { tab.click("That's not right") }
    if form is :for_guest { tab.click("Score as Hal") }
    place = if form is :for_guest { "dialog" } else { "article" }
    tab.type(css("{place} [name=home]"), "11")
    tab.click(css("{place} [name=away]"))
    tab.type(css("{place} [name=away]"), "6")

    if is_draw_first { _ = club.draw() }
    for change in Change.all {
      make_change(edit club, change)
      expect_typing(tab)
    }

    if not is_draw_first { _ = club.draw() }
    wait(3s)
    expect_typing(tab)
    if form is :for_guest { tab.type("Your PIN", "7391") }
    tab.press("enter")
    expect club.first_game().status is :reported(final, _)
        | :correcting(_, _, _, some(ShownReport { score: final, .. }))
      and final == score(11, 6)
  })
}

fn expect_typing(tab: BrowserTab) {
  expect tab.count(css("[name=away]:focus")) == 1
  expect tab.value(css("form:has(:focus) [name=home]")) == "11" and tab.value(css(":focus")) == "6"
}
