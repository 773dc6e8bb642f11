// The example in README.md, step by step.
import test_tabs { css, open_tab }
import server/scenarios { wait }
import ./account { join_by_form }
import ./main { play }

test "a newcomer who follows the example ends with a champion" with scenarios, test_tabs {
  set_time_limit(2m)
  opponent = each(0, 1)
  play(() => {
    tab = open_tab("/")
    join_by_form(tab, "olga")
    tab.click("Host a mixer")
    tab.type("Name", "Friday Dinks")
    tab.type("Number of courts", "1")
    tab.type("Games needed to qualify for the title", "2")
    tab.click("Create mixer")

    tab.click("Players")
    for name in ["Ann", "Bo", "Cy", "Di"] {
      tab.type("Guest's name", name)
      tab.type("Their four-digit PIN", "0042")
      tab.click("Add guest")
      wait(1s)
    }

    tab.click("Play")
    for number in [1, 2] {
      tab.click("Draw round {number}")
      expect tab.texts(css(".game h3")) == ["Court 1"]
      seats = tab.texts(css(".seat"))
      (ours, theirs) = if seats[..2].has("Ann") {
        (seats[..2], seats[2..])
      } else {
        (seats[2..], seats[..2])
      }

      tab.click("Score as Ann")
      tab.type(ours.join(" & "), "11")
      tab.type(theirs.join(" & "), "6")
      tab.type("Your PIN", "0042")
      tab.click("Report with PIN")
      expect tab.is_visible("Unconfirmed")
      wait(1s)
      tab.click("Score as {theirs[opponent]}")
      tab.type("Your PIN", "0042")
      tab.click("Confirm with PIN")
      expect tab.is_visible("Confirmed")
      wait(1s)
    }

    tab.click("Finish mixer")
    tab.click("Finish")
    expect tab.texts(css(".banner :is(p, h2)"))
      == ["Champion", "Ann", "+5.00 points a game, over 2 games"]
  })
}
