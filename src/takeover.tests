// A guest comes back with an account, and takes over their own entry.
import calls { Seen }
import tasks
import test_tabs { BrowserTab, css }
import server/scenarios { wait }
import ./account { joined }
import ./club {
  Club, before_the_game, club_of, club_with_guests, for_ann, locked, own_side, score, sides,
  wait_for,
}
import ./main { play }
import ./mixer { Attendance }
import ./mixers
import ./pins
import ./roster
import ./schedule { ShownRound }
import ./scores
import ./standings

with scenarios

const no_such_guest = "That guest isn't in this mixer any more."
const has_been_drawn = "You've been in one of this mixer's rounds, so you can't take over a guest."

// Gus wins 11–6 with Bo and 11–8 with Ann, and then Gustavo joins.
fn after_two_wins() -> Club {
  var club = club_with_guests()
  for final in [score(11, 6), for_ann(11, 8)] {
    _ = club.draw()
    expect club.report_as("Gus", "olga", "0042", final) == "taken"
    expect club.confirm_as("Hal", "olga", "7391", final) == "taken"
  }

  club.add("Gustavo")
  club
}

test "the two become one player, who has the guest's games and partners even after leaving" {
  play(() => {
    club = after_two_wins()
    (gustavo, hal) = (club.person("Gustavo"), club.player("Hal").id)
    club.take_over_gus()
    expect club.players().map(it => it.name) == ["Gustavo", "Hal", "Ann", "Bo"]
    lines: List<Text> = ["Gustavo 8/2", "Bo 2/2", "Ann -2/2", "Hal -8/2"]
    expect club.averages() == lines
    best = copy gustavo.send(Server.standings.list(club.id))[0]
    expect best.holds_title and best.is_me and not best.is_guest and best.average == 4.0

    expect club.take_over("Gustavo", hal, "7391").contains("already taken over")
    expect club.take_over("Ann", hal, "7391") == has_been_drawn
    expect sides(club.draw().games[0]).1 == ["Gustavo", "Hal"]

    expect gustavo.send(Server.mixers.mine()).size == 1
    club.leave("Gustavo")
    expect gustavo.send(Server.standings.list(club.id)) fails e and e.kind is :not_found
    expect gustavo.send(Server.mixers.mine()).is_empty() and club.averages() == lines
    for _ in 0..2 { _ = gustavo.send(Server.roster.join(club.code, :present)) }
    expect club.averages() == lines and club.player("Gustavo").attendance is :present
    expect club.take_over("Gustavo", hal, "7391").contains("already taken over")
  })
}

test "a report stays with its side through a takeover, and a removed guest comes back to confirm" {
  play(() => {
    var club = before_the_game()
    (final, hal) = (for_ann(11, 6), club.player("Hal").id)
    expect club.report_as("Gus", "Ann", "0042", final) == "taken"
    club.add("Gustavo")
    club.take_over_gus()
    for name in ["Gustavo", "Ann"] {
      expect club.person(name)
          .send(Server.scores.confirm(club.latest_game().id, Seen.of(final))) fails e
        and e.message == own_side
    }

    expect club.report_as("Gustavo", "Ann", "0042", for_ann(11, 0)) == no_such_guest
    expect club.confirm_as("Hal", "Gustavo", "7391", final).contains("an opponent's phone")

    club.remove("Hal")
    expect club.confirm_as("Hal", "Bo", "7391", final) == no_such_guest
    club.bring_back("hal", "2468")
    expect club.confirm_as("Hal", "Bo", "7391", final).contains("is wrong")
    expect club.confirm_as("Hal", "Bo", "2468", final) == "taken"
    expect club.averages() == ["Gustavo 5/1", "Ann 5/1", "Hal -5/1", "Bo -5/1"]
    expect club.latest_game().status == :confirmed(final, "Gustavo", "Hal")
  })
}

test "a resting account takes the guest's status, owes the guest's confirmation, and frees the guest's name" {
  play(() => {
    var club = before_the_game()
    (id, gus) = (club.latest_game().id, club.player("Gus").id)
    club.person("Bo").send(Server.scores.report(id, none, for_ann(11, 6)))
    club.add("Gustavo")
    club.mark("Gustavo", :resting)
    club.take_over_gus()
    expect club.attendance_of("Gustavo") is some(:present)
    expect club.latest_game().confirmers.map(it => it.name) == ["Gustavo", "Ann"]
    club.person("Gustavo").send(Server.scores.confirm(id, Seen.of(for_ann(11, 6))))
    expect club.organizer.send(Server.pins.set_pin(club.id, gus, "5555")) fails e
      and e.message == "Gus is now Gustavo, who has an account, so nothing was changed."

    club.remove("Gustavo")
    club.add_guest("Gus", "1234")
    expect club.averages() == ["Ann 5/1", "Gustavo 5/1", "Hal -5/1", "Bo -5/1", "Gus 0/0"]
  })
}

test "an account that lent its phone to a guest may take over that guest's opponent" {
  play(() => {
    var club = before_the_game()
    club.add("Cy")
    expect club.report_as("Gus", "Cy", "0042", for_ann(11, 6)) == "taken"
    expect club.take_over("Cy", club.player("Hal").id, "7391") == "taken"
    expect club.latest_game().phones.unconfirmed == "Cy"
    expect club.report_as("Gus", "Cy", "0042", for_ann(11, 7)).contains("an opponent's phone")
  })
}

test "wrong tries at taking over count toward the same lock" {
  play(() => {
    var club = before_the_game()
    club.add("Mal")
    gus = club.player("Gus").id
    for _ in 0..4 {
      expect club.take_over("Mal", gus, "1111").contains("is wrong")
    }

    expect club.report_as("Gus", "Ann", "2222", for_ann(11, 6)) == locked
    expect club.take_over("Mal", gus, "0042") == locked
  })
}

test "it's refused from the bench, to a non-player, for a removed guest and in a finished mixer" {
  play(() => {
    var club = club_with_guests()
    club.add("Cy")
    expect club.draw().bench.map(it => it.name) == ["Cy"]
    club.add("Di")
    (gus, hal) = (club.player("Gus").id, club.player("Hal").id)
    expect club.take_over("Cy", gus, "0042") == has_been_drawn
    expect club.take_over("olga", gus, "0042").contains("Join as a player")
    club.remove("Hal")
    expect club.take_over("Di", hal, "7391") == no_such_guest
    club.set_finished(true)
    expect club.take_over("Di", gus, "0042").contains("has finished")
  })
}

test "of two takeovers and a draw at once, nobody ends up in the round twice" {
  play(() => {
    var club = club_with_guests()
    for name in ["Cy", "Di"] { club.add(name) }
    gus = club.player("Gus").id
    simulate(only: [], () => {
      answers = tasks.map_index(3, i => match i {
        0 => club.take_over("Cy", gus, "0042")
        1 => club.take_over("Di", gus, "0042")
        else => "round {club.draw().number}"
      })

      expect answers.count(it => it == "taken") <= 1
      drawn = copy club.rounds()[0]
      expect (drawn.games[0].home + drawn.games[0].away + drawn.bench).map(it => it.name).sorted()
        == club.players().map(it => it.name).sorted()
    })
  })
}

test "a newcomer chooses their guest entry on Players, and then has its game" with test_tabs {
  play(() => {
    var club = before_the_game()
    club.add("Gustavo")
    tab = club.open("Gustavo", "/players")
    tab.click("This is me, Gus")
    tab.type("Your PIN", "7391")
    tab.click("Take over")
    expect tab.is_visible("That PIN is wrong. You have 4 tries left.")
      and tab.value("Your PIN") == ""
    wait(1s)
    tab.type("Your PIN", "0042")
    tab.click("Take over")
    expect tab.count(css("dialog")) == 0 and not tab.is_visible("This is me, Hal")
    expect tab.texts(css("td:has(.you) :is(.player-name, small, .badge)"))
      == ["Gustavo", "was Gus", "You"]
    ann = club.open("Ann", "/players")
    expect ann.is_visible("was Gus") and not ann.is_visible("This is me, Hal")

    tab.click("Play")
    expect tab.is_visible("With Ann, against Hal & Bo") and tab.is_visible("Report score")
    tab.click("Mark me resting")
    expect club.player("Gustavo").attendance is :resting
  })
}

// ## Joining with an account
// Gus has been playing as a guest, and joins as Gustavo. He has to stay one player.

const as_guest = "I've been playing as a guest"

const hint =
  "Press “This is me” by your name to keep your games. If it isn't here, ask the organizer."

// Seven accounts and Gus fill two courts, and Gustavo has an account.
fn eight_and_gustavo() -> Club {
  var club = club_of(["Ann", "Bo", "Cy", "Di", "Ed", "Flo", "Hal"])
  club.add_guest("Gus", "0042")
  club.accounts["Gustavo"] = joined("Gustavo")
  club
}

fn join_by(club: Club, choice: Str) -> BrowserTab {
  tab = club.person("Gustavo").open_tab("/join/{club.code}")
  tab.click(choice)
  tab
}

fn press_this_is_me(tab: BrowserTab) {
  tab.click("This is me, Gus")
  tab.type("Your PIN", "0042")
  tab.click("Take over")
  expect tab.is_visible("was Gus")
}

fn seated(drawn: ShownRound) -> List<Text> {
  drawn.games.flat_map(game => game.home + game.away).map(it => it.name)
}

test "someone who has been playing as a guest is seated once, even if a draw comes first"
    with test_tabs {
  play(() => {
    club = eight_and_gustavo()
    tab = join_by(club, as_guest)
    expect tab.is_visible("8 present, 1 resting") and tab.is_visible(hint)
    expect club.attendance_of("Gustavo") is some(:resting)

    first = club.draw()
    expect seated(first).has("Gus") and first.bench.is_empty()
    press_this_is_me(tab)
    expect tab.is_visible("8 present, 0 resting") and not tab.is_visible(hint)
    expect seated(club.rounds()[0]) == seated(first).map(name => name.replace("Gus", "Gustavo"))
    expect seated(club.draw()).sorted() == ["Ann", "Bo", "Cy", "Di", "Ed", "Flo", "Gustavo", "Hal"]
  })
}

test "an account that was drawn first is told why it can't take over, until that's taken back"
    with test_tabs {
  play(() => {
    club = eight_and_gustavo()
    tab = join_by(club, "I'm here and ready to play")
    first = club.draw()
    tab.click("Players")
    expect not tab.is_visible("This is me, Gus") and tab.is_visible(has_been_drawn)

    club.take_back(first.id)
    wait_for(tab, "This is me")
    expect not tab.is_visible(has_been_drawn)
    press_this_is_me(tab)
  })
}

test "the invitation is the same with guests or none, and offers no choice once it's finished"
    with test_tabs {
  play(() => {
    (club, gustavo) = (club_of([]), joined("Gustavo"))
    tab = gustavo.open_tab("/join/{club.code}")
    before = tab.screen()
    club.add_guest("Gus", "0042")
    tab.reload()
    expect tab.screen() == before and tab.is_visible(as_guest)
    club.set_finished(true)
    tab.reload()
    expect not tab.is_visible(as_guest)
  })
}

test "after a takeover, the player is present if either the account or the guest was" {
  (account, guest) = (each(Attendance.present, :resting), each(Attendance.present, :resting))
  play(() => {
    var club = club_of(["Gustavo"])
    club.add_guest("Gus", "0042")
    gus = club.player("Gus").id
    club.mark("Gustavo", account)
    club.organizer.send(Server.roster.mark(club.id, gus, guest))
    club.take_over_gus()
    expect club.attendance_of("Gustavo") == some(if account is :present { account } else { guest })
  })
}

// Ed is on the bench, Flo rested, and Gustavo took over a guest. Olga doesn't play.
test "Players offers a takeover or says why not, to just those whom a round has stopped"
    with test_tabs {
  (has_guest, is_finished) = (each(true, false), each(false, true))
  play(() => {
    var club = club_of(["Ann", "Bo", "Ed", "Flo", "Gustavo"], courts: 1)
    for name in ["Gus", "Hal"] { club.add_guest(name, "0042") }
    club.take_over_gus()
    club.mark("Flo", :resting)
    expect club.draw().bench.map(it => it.name) == ["Ed"]
    if not has_guest { club.remove("Hal") }

    club.set_finished(is_finished)

    is_possible = has_guest and not is_finished
    for name in ["Ann", "Ed", "Flo", "Gustavo", "olga"] {
      tab = club.open(name, "/players")
      expect tab.is_visible("This is me, Hal") == (is_possible and name == "Flo")
      expect tab.is_visible(has_been_drawn) == (is_possible and name is "Ann" | "Ed")
      expect not tab.is_visible(hint)
    }
  })
}
