// Wrong tries, the lock and lost answers. Olga organizes and doesn't play.
import tasks
import test_server { NetworkMode }
import test_tabs { css }
import server/scenarios { kill, start, wait }
import ./club {
  before_the_game, club_with_guests, for_ann, locked, messages, score, sides, type_report, wait_for,
}
import ./main { play }
import ./scores

with scenarios

test "five wrong PINs in a row lock one across a restart, until the guest chooses another"
    with test_tabs {
  play(() => {
    club = before_the_game()
    for left in ["4 tries", "3 tries", "2 tries", "1 try"] {
      expect club.report_as("Gus", "Ann", "1111", for_ann(11, 6))
        == "That PIN is wrong. You have {left} left."
    }

    expect club.report_as("Gus", "Ann", "0042", for_ann(11, 6)) == "taken"
    for _ in 0..3 {
      expect club.report_as("Gus", "Ann", "2222", for_ann(11, 0)).contains("is wrong")
    }

    kill()
    start([])
    expect club.report_as("Gus", "olga", "3333", for_ann(11, 0)).contains("1 try left")
    for pin in ["4444", "0042"] {
      expect club.report_as("Gus", "olga", pin, for_ann(11, 0)) == locked
    }

    expect club.latest_game().status == :reported(for_ann(11, 6), "Gus")
    bo = club.open("Bo", "/players")
    expect bo.texts(css("td:has(.danger) :is(.player-name, .danger)")) == ["Gus", "PIN locked"]
    expect not bo.is_visible("New PIN for Gus")
    expect sides(club.draw().games[0]) == (["Ann", "Bo"], ["Gus", "Hal"])

    olga = club.open("olga", "/players")
    olga.click("New PIN for Gus")
    olga.type("New four-digit PIN", "5555")
    olga.click("Save PIN")
    expect olga.count(css("dialog")) == 0
    expect club.report_as("Gus", "olga", "0042", score(11, 3)).contains("4 tries left")
    expect club.report_as("Gus", "olga", "5555", score(11, 3)) == "taken"
    wait_for(bo, "PIN changed")
    expect bo.texts(css("td:has(.warning) .player-name")) == ["Gus"]
      and not bo.is_visible("PIN locked")
    club.organizer.send(Server.pins.set_pin(club.id, club.player("Gus").id, "5555"))
    wait_for(bo, "PIN changed 2 times")
  })
}

test "of many wrong PINs that come at once, only five are looked at" {
  play(() => {
    club = before_the_game()
    simulate(only: [], () => {
      answers = tasks.map_index(
        8,
        i => club.report_as("Gus", ["Ann", "olga"][i % 2], "100{i}", for_ann(11, 6)),
      )
      expect answers.count(answer => answer == locked) == 4
      expect club.report_as("Gus", "Ann", "0042", for_ann(11, 6)) == locked
      expect club.report_as("Hal", "Bo", "7391", for_ann(11, 6)) == "taken"
    })
  })
}

test "a try counts, right or wrong, even if its score is refused" {
  play(() => {
    club = before_the_game()
    for _ in 0..4 { _ = club.report_as("Gus", "Ann", "1111", for_ann(7, 7)) }
    expect club.confirm_as("Gus", "Ann", "1111", for_ann(11, 6)) == locked
    for _ in 0..4 { _ = club.report_as("Hal", "Bo", "1111", for_ann(11, 6)) }
    expect club.report_as("Hal", "Bo", "7391", for_ann(7, 7)).contains("can't end in a tie")
    expect club.report_as("Hal", "Bo", "0042", for_ann(11, 6))
      == "That PIN is wrong. You have 4 tries left."
  })
}

// ## On the page

test "a PIN that isn't four digits doesn't use up a guest's last try" with test_tabs {
  play(() => {
    club = club_with_guests()
    _ = club.draw()
    tab = club.open("olga")
    tab.click("Score as Gus")
    for left in ["4 tries", "3 tries", "2 tries", "1 try"] {
      type_report(tab, score(11, 6), "1111")
      tab.click("Report with PIN")
      expect messages(tab) == ["That PIN is wrong. You have {left} left."]
      wait(1s)
    }

    for typed in ["12a4", "123"] {
      tab.type("Your PIN", typed)
      tab.click("Report with PIN")
      expect tab.is_visible("Enter a PIN of four digits.")
      wait(1s)
    }

    tab.type("Your PIN", "0042")
    tab.click("Report with PIN")
    expect tab.is_visible("Reported by Gus on olga's phone")
    expect club.first_game().status == :reported(score(11, 6), "Gus")
  })
}

test "a PIN is tried once whatever the network does, and a lost answer isn't taken for a yes"
    with test_tabs {
  play(() => {
    club = before_the_game()
    tab = club.open("olga", "/rounds")
    tab.click("Score as Gus")
    is_right = each(false, true)
    type_report(tab, for_ann(11, 6), if is_right { "0042" } else { "1111" })
    (network, is_answered) = each(
      (NetworkMode.lost_request(1), true),
      (NetworkMode.repeat(5s), true),
      (NetworkMode.lost_reply(1), false),
    )
    tab.set_network(network)
    tab.click("Report with PIN")
    wait(45s)
    expect tab.is_visible("Reported by Gus on olga's phone") == is_right
    expect tab.is_visible("That PIN is wrong. You have 4 tries left.")
      == (is_answered and not is_right)
    expect tab.has_text(css("body"), "The answer was lost.") == (not is_answered and not is_right)
    expect (tab.count(css("dialog")) == 0) == (is_answered and is_right)
    left = if is_right { 4 } else { 3 }
    expect club.report_as("Gus", "Ann", "2222", for_ann(11, 6)).contains("{left} tries left")
    if not is_right {
      tab.type("Your PIN", "0042")
      tab.click("Report with PIN")
      expect tab.is_visible("Reported by Gus on olga's phone")
    }
  })
}

test "a wrong PIN whose answer is lost is never said to be saved, whatever happens next"
    with test_tabs {
  (is_takeover, is_overtaken) = (each(false, true), each(false, true))
  play(() => {
    var club = before_the_game()
    club.add("Cy")
    tab = club.open("Cy", if is_takeover { "/players" } else { "/rounds" })
    tab.click(if is_takeover { "This is me, Gus" } else { "Score as Gus" })
    if is_takeover {
      tab.type("Your PIN", "1111")
    } else {
      type_report(tab, for_ann(11, 6), "1111")
    }

    tab.set_network(:lost_reply(1))
    tab.press_in("Your PIN", "enter")
    wait(45s)
    expect messages(tab) == ["The answer was lost. If nothing has changed, type your PIN again."]

    if is_overtaken {
      club.person("Bo").send(Server.scores.report(club.latest_game().id, none, for_ann(3, 11)))
      wait(3s)
      expect is_takeover or tab.has_text(css("dialog"), "Bo reported that you lost 3–11.")
    }

    tab.click(if is_overtaken and not is_takeover { "Close" } else { "Cancel" })
    wait(3s)
    expect messages(tab) == []
  })
}
