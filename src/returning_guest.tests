// Gus has been playing as a guest, and joins with an account as Gustavo. He has to stay one player.
import test_tabs { BrowserTab, css }
import server/scenarios
import ./account { joined }
import ./club { Club, club_of, wait_for }
import ./main { play }
import ./mixer { Attendance }
import ./roster
import ./schedule { ShownRound }

with scenarios

const as_guest = "I've been playing as a guest"

const hint =
  "Press “This is me” by your name to keep your games. If it isn't here, ask the organizer."

const too_late = "You've been in one of this mixer's rounds, so you can't take over a guest."

// Seven accounts and Gus fill two courts, and Gustavo has an account.
fn eight_and_gustavo() -> Club {
  var club = club_of(["Ann", "Bo", "Cy", "Di", "Ed", "Flo", "Hal"])
  club.add_guest("Gus", "0042")
  club.accounts["Gustavo"] = joined("Gustavo")
  club
}

fn join_by(club: Club, choice: Str) -> BrowserTab {
  tab = club.person("Gustavo").open_tab("/join/{club.code}")
  tab.click(choice)
  tab
}

fn press_this_is_me(tab: BrowserTab) {
  tab.click("This is me, Gus")
  tab.type("Your PIN", "0042")
  tab.click("Take over")
  expect tab.is_visible("was Gus")
}

fn seated(drawn: ShownRound) -> List<Text> {
  drawn.games.flat_map(game => game.home + game.away).map(it => it.name)
}

test "someone who has been playing as a guest is seated once, even if a draw comes first"
    with test_tabs {
  play(() => {
    club = eight_and_gustavo()
    tab = join_by(club, as_guest)
    expect tab.is_visible("8 present, 1 resting") and tab.is_visible(hint)
    expect club.attendance_of("Gustavo") is some(:resting)

    first = club.draw()
    expect seated(first).has("Gus") and first.bench.is_empty()
    press_this_is_me(tab)
    expect tab.is_visible("8 present, 0 resting") and not tab.is_visible(hint)
    expect seated(club.rounds()[0]) == seated(first).map(name => name.replace("Gus", "Gustavo"))
    expect seated(club.draw()).sorted() == ["Ann", "Bo", "Cy", "Di", "Ed", "Flo", "Gustavo", "Hal"]
  })
}

test "an account that was drawn first is told why it can't take over, until that's taken back"
    with test_tabs {
  play(() => {
    club = eight_and_gustavo()
    tab = join_by(club, "I'm here and ready to play")
    first = club.draw()
    tab.click("Players")
    expect not tab.is_visible("This is me, Gus") and tab.is_visible(too_late)

    club.take_back(first.id)
    wait_for(tab, "This is me")
    expect not tab.is_visible(too_late)
    press_this_is_me(tab)
  })
}

test "the invitation is the same with guests or none, and offers no choice once it's finished"
    with test_tabs {
  play(() => {
    (club, gustavo) = (club_of([]), joined("Gustavo"))
    tab = gustavo.open_tab("/join/{club.code}")
    before = tab.screen()
    club.add_guest("Gus", "0042")
    tab.reload()
    expect tab.screen() == before and tab.is_visible(as_guest)
    club.set_finished(true)
    tab.reload()
    expect not tab.is_visible(as_guest)
  })
}

test "after a takeover, the player is present if either the account or the guest was" {
  (account, guest) = (each(Attendance.present, :resting), each(Attendance.present, :resting))
  play(() => {
    var club = club_of(["Gustavo"])
    club.add_guest("Gus", "0042")
    gus = club.player("Gus").id
    club.mark("Gustavo", account)
    club.organizer.send(Server.roster.mark(club.id, gus, guest))
    club.take_over_gus()
    expect club.attendance_of("Gustavo") == some(if account is :present { account } else { guest })
  })
}

// Ed is on the bench, Flo rested, and Gustavo took over a guest. Olga doesn't play.
test "Players offers a takeover or says why not, to just those whom a round has stopped"
    with test_tabs {
  (has_guest, is_finished) = (each(true, false), each(false, true))
  play(() => {
    var club = club_of(["Ann", "Bo", "Ed", "Flo", "Gustavo"], courts: 1)
    for name in ["Gus", "Hal"] { club.add_guest(name, "0042") }
    club.take_over_gus()
    club.mark("Flo", :resting)
    expect club.draw().bench.map(it => it.name) == ["Ed"]
    if not has_guest { club.remove("Hal") }

    club.set_finished(is_finished)

    is_possible = has_guest and not is_finished
    for name in ["Ann", "Ed", "Flo", "Gustavo", "olga"] {
      tab = club.open(name, "/players")
      expect tab.is_visible("This is me, Hal") == (is_possible and name == "Flo")
      expect tab.is_visible(too_late) == (is_possible and name is "Ann" | "Ed")
      expect not tab.is_visible(hint)
    }
  })
}
