// Guests score on borrowed phones. Olga organizes and doesn't play, and the title takes two games.
import calls { Seen }
import tasks
import test_tabs { BrowserTab, css }
import server/scenarios { wait }
import ./club { before_the_game, club_of, for_ann, own_side, score, sides, type_report, wait_for }
import ./main { play }
import ./scores

with scenarios

const not_on_anns = "Hal can't score on an opponent's phone. Borrow someone else's."

test "a guest's report shows whose phone it came from, and waits for an opponent" with test_tabs {
  play(() => {
    (club, final) = (before_the_game(), for_ann(11, 6))
    expect club.report_as("Gus", "Ann", "0042", final) == "taken"
    for name in ["Ann", "Bo", "olga"] {
      expect club.open(name).is_visible("Reported by Gus on Ann's phone")
    }

    expect club.person("Ann")
        .send(Server.scores.confirm(club.latest_game().id, Seen.of(final))) fails e
      and e.message == own_side
    expect club.confirm_as("Gus", "olga", "0042", final) == own_side
    expect club.confirm_as("Hal", "Ann", "7391", final) == not_on_anns
    expect club.confirm_as("Hal", "olga", "7391", for_ann(6, 11)).contains("has changed since")
    tab = club.open("Bo", "/standings")
    expect tab.texts(css("td:has(.owes) a")) == ["Hal", "Bo"]
    expect tab.texts(css(".owes")) == ["1 score to confirm", "1 score to confirm"]
    expect club.set_finished(true) fails e and e.message.contains("waiting to be confirmed")

    expect club.confirm_as("Hal", "olga", "7391", final) == "taken"
    expect club.averages() == ["Gus 5/1", "Ann 5/1", "Hal -5/1", "Bo -5/1"]
    expect club.open("Bo")
      .is_visible("Reported by Gus on Ann's phone, confirmed by Hal on olga's phone")
  })
}

test "an opponent's phone neither tells a PIN nor locks it, and guests correct a score"
    with test_tabs {
  play(() => {
    club = before_the_game()
    id = club.latest_game().id
    club.person("Ann").send(Server.scores.report(id, none, for_ann(11, 6)))
    for pin in ["7391", "0000", "1111", "2222", "3333", "4444"] {
      expect club.report_as("Hal", "Ann", pin, for_ann(11, 6)) == not_on_anns
    }

    expect club.report_as("Hal", "Bo", "7391", for_ann(11, 6)) == "taken"
    expect club.latest_game().status == :confirmed(for_ann(11, 6), "Ann", "Hal")
    club.reopen(club.latest_game())
    expect club.report_as("Hal", "Bo", "7391", for_ann(11, 9)) == "taken"
    expect club.open("olga", "/rounds").texts(css(".game-note p, p.game-note")) == [
      "Reported by Ann, confirmed by Hal on Bo's phone",
      "This score counts until a correction is confirmed.",
      "Unconfirmed: Hal reported that Gus & Ann won 11–9.",
      "Reported by Hal on Bo's phone",
    ]

    expect club.confirm_as("Gus", "olga", "0042", for_ann(11, 9)) == "taken"
    expect club.averages() == ["Gus 2/1", "Ann 2/1", "Hal -2/1", "Bo -2/1"]
    expect club.open("Ann").texts(css(".game-note p")) == [
      "Reported by Hal on Bo's phone, confirmed by Gus on olga's phone",
      "Corrected from 6–11, a loss for Hal & Bo",
    ]
  })
}

test "a card names the reporter of an unconfirmed score once, and adds the phone if it's a guest's"
    with test_tabs {
  is_guests = each(false, true)
  play(() => {
    club = before_the_game()
    if is_guests {
      expect club.report_as("Gus", "olga", "0042", for_ann(11, 6)) == "taken"
    } else {
      club.report("Ann", club.latest_game(), for_ann(11, 6))
    }

    (bo, olga) = (club.open("Bo", "/rounds"), club.open("olga", "/rounds"))
    (reporter, notes) = (if is_guests { "Gus" } else { "Ann" }, css(".game-note, .reported"))
    phone: List<Text> = if is_guests { ["Reported by Gus on olga's phone"] } else { [] }
    expect bo.texts(notes) == ["{reporter} reported that you lost 6–11."] + phone
    expect olga.texts(notes) == if is_guests { phone } else { ["Reported by Ann"] }

    club.call_off(club.latest_game())
    wait_for(bo, "Called off")
    expect bo.texts(notes)
      == ["Called off after {reporter} reported that Gus & Ann won 11–6."] + phone
  })
}

test "four guests play on the organizer's phone, and one of them is champion" with test_tabs {
  play(() => {
    club = club_of([], courts: 1)
    for name in ["Gus", "Jo", "Ida", "Hal"] { club.add_guest(name, "0042") }
    for (partner, final) in [("Hal", score(11, 5)), ("Ida", score(11, 7)), ("Jo", score(9, 11))] {
      (home, away) = sides(club.draw().games[0])
      (ours, theirs, as_seated) = if home.has("Gus") {
        (home, away, final)
      } else {
        (away, home, score(final.away, final.home))
      }

      expect ours.has(partner)
      expect club.report_as("Gus", "olga", "0042", as_seated) == "taken"
      expect club.confirm_as(theirs[0], "olga", "0042", as_seated) == "taken"
    }

    expect club.averages() == ["Gus 8/3", "Hal 4/3", "Ida 0/3", "Jo -12/3"]
    _ = club.draw()
    club.set_finished(true)
    tab = club.open("olga")
    expect tab.is_visible("Champion") and tab.texts(css(".banner h2")) == ["Gus"]
    expect club.add_guest("Kim", "1234") fails e and e.message.contains("has finished")
    expect club.report_as("Gus", "olga", "0042", score(11, 5)).contains("has finished")
  })
}

// ## On the page

test "guests pick their names on borrowed phones, and are asked for their PINs each time"
    with test_tabs {
  play(() => {
    club = before_the_game()
    ann = club.open("Ann", "/rounds")
    ann.click("Score as Hal")
    expect ann.is_visible(not_on_anns) and not ann.is_visible("Your PIN")
    ann.click("Close")
    ann.click("Score as Gus")
    expect ann.attribute("Your PIN", "type") == "password"
    type_report(ann, for_ann(11, 6), "0024")
    ann.click("Report with PIN")
    expect ann.is_visible("That PIN is wrong. You have 4 tries left.")
    expect ann.value("Your PIN") == "" and ann.is_focused("Your PIN")
    wait(1s)
    ann.type("Your PIN", "0042")
    ann.click("Report with PIN")
    expect ann.count(css("dialog")) == 0 and ann.is_visible("Reported by Gus on Ann's phone")
    wait(1s)
    ann.click("Score as Gus")
    expect ann.value("Your PIN") == "" and not ann.is_visible("Confirm with PIN")

    olga = club.open("olga", "/rounds")
    olga.click("Score as Hal")
    expect olga.is_visible("Gus reported that you lost 6–11.")
    olga.click("Give another score")
    type_report(olga, for_ann(11, 8), "7391")
    olga.click("Report with PIN")
    wait_for(ann, "Hal reported that you won 11–8.")
    ann.type("Your PIN", "0042")
    ann.click("Confirm with PIN")
    expect ann.is_visible("Reported by Hal on olga's phone, confirmed by Gus on Ann's phone")
    expect not ann.is_visible("Score as Gus") and club.averages()[0] == "Gus 3/1"
  })
}

test "a guest's half-typed score outlasts a draw, but their PIN doesn't outlast another report"
    with test_tabs {
  play(() => {
    var club = before_the_game()
    id = club.latest_game().id
    club.add("Cy")
    club.mark("Cy", :resting)
    cy = club.open("Cy")
    cy.click("Score as Gus")
    type_report(cy, for_ann(11, 6), "0042")
    _ = club.draw()
    wait_for(cy, "Round 3")
    expect cy.is_focused("Your PIN")
    cy.click("Report with PIN")
    expect club.rounds()[1].games[0].status == :reported(for_ann(11, 6), "Gus")

    cy.visit("/mixers/{club.id}/rounds?round=2")
    cy.click("Score as Hal")
    cy.type("Your PIN", "7391")
    club.person("Ann").send(Server.scores.report(id, for_ann(11, 6), for_ann(11, 0)))
    wait_for(cy, "Ann reported that you lost 0–11.")
    expect cy.value("Your PIN") == ""
      and not cy.is_focused("Your PIN")
      and not cy.screen().contains("7391")
    club.person("Bo").send(Server.scores.confirm(id, Seen.of(for_ann(11, 0))))
    wait_for(cy, "There's nothing for Hal to report or confirm here any more.")
  })
}

fn is_under_own_half(tab: BrowserTab, name: Str) -> Bool {
  half = tab.bounding_box(css(".half:has([title={name}])"))
  button = tab.bounding_box("Score as {name}")
  button.y >= half.y + half.height
    and button.x >= half.x - 2.0  // The court's line is 2 pixels wide.
    and button.x + button.width <= half.x + half.width + 2.0
}

test "on a phone, each guest's button is under their own half of the court" with test_tabs {
  set_time_limit(2m)
  play(() => {
    club = club_of([], courts: 1)
    for name in ["Gus", "Ida", "Jo", "Hal"] { club.add_guest(name, "0042") }
    _ = club.draw()
    expect sides(club.latest_game()) == (["Gus", "Hal"], ["Ida", "Jo"])
    tab = club.open("olga")
    tab.resize(390, 800)
    for name in ["Gus", "Hal", "Ida", "Jo"] { expect is_under_own_half(tab, name) }

    // A side that has no buttons keeps its room.
    for name in ["Gus", "Hal", "Ida"] { club.remove(name) }

    tab.reload()
    expect not tab.is_visible("Score as Ida") and is_under_own_half(tab, "Jo")
  })
}
