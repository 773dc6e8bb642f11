// Olga is asked "Remove Gus?", and the players change before she answers.
import calls { Edit }
import tasks
import test_tabs { css }
import server/scenarios { wait }
import ./account
import ./club { before_the_takeover }
import ./guests
import ./main { play }
import ./mixer { max_players }

with scenarios

const gus_is_gustavo = "Gus is now Gustavo, who has an account, so nobody was removed."

test "agreeing to remove Gus doesn't remove the account that has taken him over" with test_tabs {
  has_heard = each(true, false)
  play(() => {
    club = before_the_takeover()
    tab = club.open("olga", "/players")
    tab.click("Remove Gus")
    if not has_heard { tab.set_network(:offline) }
    club.take_over_gus()
    wait(3s)
    expect tab.has_text(css("table"), "was Gus") == has_heard
    tab.set_network(:ok)
    tab.click("Remove")
    expect club.attendance_of("Gustavo") is some(:present) and tab.is_visible(gus_is_gustavo)

    wait(3s)
    tab.click("Remove Gustavo")
    tab.click("Remove")
    expect tab.texts(css(".player-name")) == ["Ann", "Bo", "Hal"]
  })
}

test "an account that only changes its name meanwhile is still removed" with test_tabs {
  name = each("Ann", "Gustavo")
  play(() => {
    club = before_the_takeover()
    club.take_over_gus()
    tab = club.open("olga", "/players")
    tab.click("Remove {name}")
    _ = club.person(name).send(Server.account.rename(Edit.of(name, "Zed")))
    wait(3s)
    tab.click("Remove")
    expect tab.is_visible("3 present, 0 resting") and not tab.is_visible("Zed")
  })
}

test "she's told even if the takeover moves his row to the end of the largest mixer's table"
    with test_tabs {
  play(() => {
    club = before_the_takeover()
    for i in 5..max_players { club.add_guest("Gus {i}", "0042") }
    tab = club.open("olga", "/players")
    expect tab.count(css(".player-name")) == max_players
    tab.click("Remove Gus")
    club.take_over_gus()
    wait(3s)
    tab.click("Remove")
    expect club.attendance_of("Gustavo") is some(:present) and tab.is_visible(gus_is_gustavo)
  })
}

test "of a removal and a takeover at once, only one is taken, and the account stays" {
  play(() => {
    club = before_the_takeover()
    (gus, removal) = (club.player("Gus").id, club.removal_of("Gus"))
    simulate(only: [], () => {
      replies = tasks.map_index(2, i => if i == 0 {
        club.organizer.post_call(removal)
      } else {
        club.person("Gustavo").post_call(Server.guests.take_over(club.id, gus, "0042"))
      })

      expect replies.count(reply => reply.status() == 200) == 1
      expect club.attendance_of("Gustavo") is some(:present)
    })
  })
}

test "a question about the account goes when it takes over a guest, and nobody is removed"
    with test_tabs {
  play(() => {
    club = before_the_takeover()
    tab = club.open("olga", "/players")
    tab.click("Remove Gustavo")
    club.take_over_gus()
    wait(3s)
    expect tab.count(css("dialog")) == 0 and club.attendance_of("Gustavo") is some(:present)
  })
}
