// Guests score on borrowed phones. Olga organizes and doesn't play, and the title takes two games.
import calls { Seen }
import tasks
import test_server { NetworkMode }
import test_tabs { BrowserTab, css }
import server/scenarios { kill, start, wait }
import ./club {
  before_the_game, club_of, club_with_guests, for_ann, locked, messages, own_side, score, sides,
  wait_for,
}
import ./main { play }
import ./pins
import ./scores

with scenarios

const not_on_anns = "Hal can't score on an opponent's phone. Borrow someone else's."

test "a guest's report shows whose phone it came from, and waits for an opponent" with test_tabs {
  play(() => {
    (club, final) = (before_the_game(), for_ann(11, 6))
    expect club.report_as("Gus", "Ann", "0042", final) == "taken"
    for name in ["Ann", "Bo", "olga"] {
      expect club.open(name).is_visible("Reported by Gus on Ann's phone")
    }

    expect club.person("Ann")
        .send(Server.scores.confirm(club.latest_game().id, Seen.of(final))) fails e
      and e.message == own_side
    expect club.confirm_as("Gus", "olga", "0042", final) == own_side
    expect club.confirm_as("Hal", "Ann", "7391", final) == not_on_anns
    expect club.confirm_as("Hal", "olga", "7391", for_ann(6, 11)).contains("has changed since")
    tab = club.open("Bo", "/standings")
    expect tab.texts(css("td:has(.owes) a")) == ["Hal", "Bo"]
    expect tab.texts(css(".owes")) == ["1 score to confirm", "1 score to confirm"]
    expect club.set_finished(true) fails e and e.message.contains("waiting to be confirmed")

    expect club.confirm_as("Hal", "olga", "7391", final) == "taken"
    expect club.averages() == ["Gus 5/1", "Ann 5/1", "Hal -5/1", "Bo -5/1"]
    expect club.open("Bo")
      .is_visible("Reported by Gus on Ann's phone, confirmed by Hal on olga's phone")
  })
}

test "an opponent's phone neither tells a PIN nor locks it, and guests correct a score"
    with test_tabs {
  play(() => {
    club = before_the_game()
    id = club.latest_game().id
    club.person("Ann").send(Server.scores.report(id, none, for_ann(11, 6)))
    for pin in ["7391", "0000", "1111", "2222", "3333", "4444"] {
      expect club.report_as("Hal", "Ann", pin, for_ann(11, 6)) == not_on_anns
    }

    expect club.report_as("Hal", "Bo", "7391", for_ann(11, 6)) == "taken"
    expect club.latest_game().status == :confirmed(for_ann(11, 6), "Ann", "Hal")
    club.reopen(club.latest_game())
    expect club.report_as("Hal", "Bo", "7391", for_ann(11, 9)) == "taken"
    expect club.open("olga", "/rounds").texts(css(".game-note p, p.game-note")) == [
      "Reported by Ann, confirmed by Hal on Bo's phone",
      "This score counts until a correction is confirmed.",
      "Unconfirmed: Hal reported that Gus & Ann won 11–9.",
      "Reported by Hal on Bo's phone",
    ]

    expect club.confirm_as("Gus", "olga", "0042", for_ann(11, 9)) == "taken"
    expect club.averages() == ["Gus 2/1", "Ann 2/1", "Hal -2/1", "Bo -2/1"]
    expect club.open("Ann").texts(css(".game-note p")) == [
      "Reported by Hal on Bo's phone, confirmed by Gus on olga's phone",
      "Corrected from 6–11, a loss for Hal & Bo",
    ]
  })
}

test "five wrong PINs in a row lock one across a restart, until the guest chooses another"
    with test_tabs {
  play(() => {
    club = before_the_game()
    for left in ["4 tries", "3 tries", "2 tries", "1 try"] {
      expect club.report_as("Gus", "Ann", "1111", for_ann(11, 6))
        == "That PIN is wrong. You have {left} left."
    }

    expect club.report_as("Gus", "Ann", "0042", for_ann(11, 6)) == "taken"
    for _ in 0..3 {
      expect club.report_as("Gus", "Ann", "2222", for_ann(11, 0)).contains("is wrong")
    }

    kill()
    start([])
    expect club.report_as("Gus", "olga", "3333", for_ann(11, 0)).contains("1 try left")
    for pin in ["4444", "0042"] {
      expect club.report_as("Gus", "olga", pin, for_ann(11, 0)) == locked
    }

    expect club.latest_game().status == :reported(for_ann(11, 6), "Gus")
    bo = club.open("Bo", "/players")
    expect bo.texts(css("td:has(.danger) :is(.player-name, .danger)")) == ["Gus", "PIN locked"]
    expect not bo.is_visible("New PIN for Gus")
    expect sides(club.draw().games[0]) == (["Ann", "Bo"], ["Gus", "Hal"])

    olga = club.open("olga", "/players")
    olga.click("New PIN for Gus")
    olga.type("New four-digit PIN", "5555")
    olga.click("Save PIN")
    expect olga.count(css("dialog")) == 0
    expect club.report_as("Gus", "olga", "0042", score(11, 3)).contains("4 tries left")
    expect club.report_as("Gus", "olga", "5555", score(11, 3)) == "taken"
    wait_for(bo, "PIN changed")
    expect bo.texts(css("td:has(.warning) .player-name")) == ["Gus"]
      and not bo.is_visible("PIN locked")
    club.organizer.send(Server.pins.set_pin(club.id, club.player("Gus").id, "5555"))
    wait_for(bo, "PIN changed 2 times")
  })
}

test "of many wrong PINs that come at once, only five are looked at" {
  play(() => {
    club = before_the_game()
    simulate(only: [], () => {
      answers = tasks.map_index(
        8,
        i => club.report_as("Gus", ["Ann", "olga"][i % 2], "100{i}", for_ann(11, 6)),
      )
      expect answers.count(answer => answer == locked) == 4
      expect club.report_as("Gus", "Ann", "0042", for_ann(11, 6)) == locked
      expect club.report_as("Hal", "Bo", "7391", for_ann(11, 6)) == "taken"
    })
  })
}

test "a try counts, right or wrong, even if its score is refused" {
  play(() => {
    club = before_the_game()
    for _ in 0..4 { _ = club.report_as("Gus", "Ann", "1111", for_ann(7, 7)) }
    expect club.confirm_as("Gus", "Ann", "1111", for_ann(11, 6)) == locked
    for _ in 0..4 { _ = club.report_as("Hal", "Bo", "1111", for_ann(11, 6)) }
    expect club.report_as("Hal", "Bo", "7391", for_ann(7, 7)).contains("can't end in a tie")
    expect club.report_as("Hal", "Bo", "0042", for_ann(11, 6))
      == "That PIN is wrong. You have 4 tries left."
  })
}

test "four guests play on the organizer's phone, and one of them is champion" with test_tabs {
  play(() => {
    club = club_of([], courts: 1)
    for name in ["Gus", "Jo", "Ida", "Hal"] { club.add_guest(name, "0042") }
    for (partner, final) in [("Hal", score(11, 5)), ("Ida", score(11, 7)), ("Jo", score(9, 11))] {
      (home, away) = sides(club.draw().games[0])
      (ours, theirs, as_seated) = if home.has("Gus") {
        (home, away, final)
      } else {
        (away, home, score(final.away, final.home))
      }

      expect ours.has(partner)
      expect club.report_as("Gus", "olga", "0042", as_seated) == "taken"
      expect club.confirm_as(theirs[0], "olga", "0042", as_seated) == "taken"
    }

    expect club.averages() == ["Gus 8/3", "Hal 4/3", "Ida 0/3", "Jo -12/3"]
    _ = club.draw()
    club.set_finished(true)
    tab = club.open("olga")
    expect tab.is_visible("Champion") and tab.texts(css(".banner h2")) == ["Gus"]
    expect club.add_guest("Kim", "1234") fails e and e.message.contains("has finished")
    expect club.report_as("Gus", "olga", "0042", score(11, 5)).contains("has finished")
  })
}

// ## On the page

fn type_report(tab: BrowserTab, ours: Int, theirs: Int, pin: Str) {
  tab.type(css("dialog [name=away]"), "{ours}")
  tab.type(css("dialog [name=home]"), "{theirs}")
  tab.type("Your PIN", pin)
}

test "guests pick their names on borrowed phones, and are asked for their PINs each time"
    with test_tabs {
  play(() => {
    club = before_the_game()
    ann = club.open("Ann", "/rounds")
    ann.click("Score as Hal")
    expect ann.is_visible(not_on_anns) and not ann.is_visible("Your PIN")
    ann.click("Close")
    ann.click("Score as Gus")
    expect ann.attribute("Your PIN", "type") == "password"
    type_report(ann, 11, 6, "0024")
    ann.click("Report with PIN")
    expect ann.is_visible("That PIN is wrong. You have 4 tries left.")
    expect ann.value("Your PIN") == "" and ann.is_focused("Your PIN")
    wait(1s)
    ann.type("Your PIN", "0042")
    ann.click("Report with PIN")
    expect ann.count(css("dialog")) == 0 and ann.is_visible("Reported by Gus on Ann's phone")
    wait(1s)
    ann.click("Score as Gus")
    expect ann.value("Your PIN") == "" and not ann.is_visible("Confirm with PIN")

    olga = club.open("olga", "/rounds")
    olga.click("Score as Hal")
    expect olga.is_visible("Gus reported that you lost 6–11.")
    olga.click("Give another score")
    type_report(olga, 11, 8, "7391")
    olga.click("Report with PIN")
    wait_for(ann, "Hal reported that you won 11–8.")
    ann.type("Your PIN", "0042")
    ann.click("Confirm with PIN")
    expect ann.is_visible("Reported by Hal on olga's phone, confirmed by Gus on Ann's phone")
    expect not ann.is_visible("Score as Gus") and club.averages()[0] == "Gus 3/1"
  })
}

test "a PIN that isn't four digits doesn't use up a guest's last try" with test_tabs {
  play(() => {
    club = club_with_guests()
    _ = club.draw()
    tab = club.open("olga")
    tab.click("Score as Gus")
    for left in ["4 tries", "3 tries", "2 tries", "1 try"] {
      type_report(tab, 6, 11, "1111")
      tab.click("Report with PIN")
      expect messages(tab) == ["That PIN is wrong. You have {left} left."]
      wait(1s)
    }

    for typed in ["12a4", "123"] {
      tab.type("Your PIN", typed)
      tab.click("Report with PIN")
      expect tab.is_visible("Enter a PIN of four digits.")
      wait(1s)
    }

    tab.type("Your PIN", "0042")
    tab.click("Report with PIN")
    expect tab.is_visible("Reported by Gus on olga's phone")
    expect club.first_game().status == :reported(score(11, 6), "Gus")
  })
}

test "a guest's half-typed score outlasts a draw, but their PIN doesn't outlast another report"
    with test_tabs {
  play(() => {
    var club = before_the_game()
    id = club.latest_game().id
    club.add("Cy")
    club.mark("Cy", :resting)
    cy = club.open("Cy")
    cy.click("Score as Gus")
    type_report(cy, 11, 6, "0042")
    _ = club.draw()
    wait_for(cy, "Round 3")
    expect cy.is_focused("Your PIN")
    cy.click("Report with PIN")
    expect club.rounds()[1].games[0].status == :reported(for_ann(11, 6), "Gus")

    cy.visit("/mixers/{club.id}/rounds?round=2")
    cy.click("Score as Hal")
    cy.type("Your PIN", "7391")
    club.person("Ann").send(Server.scores.report(id, for_ann(11, 6), for_ann(11, 0)))
    wait_for(cy, "Ann reported that you lost 0–11.")
    expect cy.value("Your PIN") == ""
      and not cy.is_focused("Your PIN")
      and not cy.screen().contains("7391")
    club.person("Bo").send(Server.scores.confirm(id, Seen.of(for_ann(11, 0))))
    wait_for(cy, "There's nothing for Hal to report or confirm here any more.")
  })
}

test "a PIN is tried once whatever the network does, and a lost answer isn't taken for a yes"
    with test_tabs {
  play(() => {
    club = before_the_game()
    tab = club.open("olga", "/rounds")
    tab.click("Score as Gus")
    is_right = each(false, true)
    type_report(tab, 11, 6, if is_right { "0042" } else { "1111" })
    (network, is_answered) = each(
      (NetworkMode.lost_request(1), true),
      (NetworkMode.repeat(5s), true),
      (NetworkMode.lost_reply(1), false),
    )
    tab.set_network(network)
    tab.click("Report with PIN")
    wait(45s)
    expect tab.is_visible("Reported by Gus on olga's phone") == is_right
    expect tab.is_visible("That PIN is wrong. You have 4 tries left.")
      == (is_answered and not is_right)
    expect tab.has_text(css("body"), "The answer was lost.") == (not is_answered and not is_right)
    expect (tab.count(css("dialog")) == 0) == (is_answered and is_right)
    left = if is_right { 4 } else { 3 }
    expect club.report_as("Gus", "Ann", "2222", for_ann(11, 6)).contains("{left} tries left")
    if not is_right {
      tab.type("Your PIN", "0042")
      tab.click("Report with PIN")
      expect tab.is_visible("Reported by Gus on olga's phone")
    }
  })
}

test "a wrong PIN whose answer is lost is never said to be saved, whatever happens next"
    with test_tabs {
  (is_takeover, is_overtaken) = (each(false, true), each(false, true))
  play(() => {
    var club = before_the_game()
    club.add("Cy")
    tab = club.open("Cy", if is_takeover { "/players" } else { "/rounds" })
    tab.click(if is_takeover { "This is me, Gus" } else { "Score as Gus" })
    if is_takeover { tab.type("Your PIN", "1111") } else { type_report(tab, 11, 6, "1111") }
    tab.set_network(:lost_reply(1))
    tab.press_in("Your PIN", "enter")
    wait(45s)
    expect messages(tab) == ["The answer was lost. If nothing has changed, type your PIN again."]

    if is_overtaken {
      club.person("Bo").send(Server.scores.report(club.latest_game().id, none, for_ann(3, 11)))
      wait(3s)
      expect is_takeover or tab.has_text(css("dialog"), "Bo reported that you lost 3–11.")
    }

    tab.click(if is_overtaken and not is_takeover { "Close" } else { "Cancel" })
    wait(3s)
    expect messages(tab) == []
  })
}

fn is_under_own_half(tab: BrowserTab, name: Str) -> Bool {
  half = tab.bounding_box(css(".half:has([title={name}])"))
  button = tab.bounding_box("Score as {name}")
  button.y >= half.y + half.height
    and button.x >= half.x - 2.0  // The court's line is 2 pixels wide.
    and button.x + button.width <= half.x + half.width + 2.0
}

test "on a phone, each guest's button is under their own half of the court" with test_tabs {
  set_time_limit(2m)
  play(() => {
    club = club_of([], courts: 1)
    for name in ["Gus", "Ida", "Jo", "Hal"] { club.add_guest(name, "0042") }
    _ = club.draw()
    expect sides(club.latest_game()) == (["Gus", "Hal"], ["Ida", "Jo"])
    tab = club.open("olga")
    tab.resize(390, 800)
    for name in ["Gus", "Hal", "Ida", "Jo"] { expect is_under_own_half(tab, name) }

    // A side that has no buttons keeps its room.
    for name in ["Gus", "Hal", "Ida"] { club.remove(name) }

    tab.reload()
    expect not tab.is_visible("Score as Ida") and is_under_own_half(tab, "Jo")
  })
}
