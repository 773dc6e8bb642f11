// Olga is asked "Remove Gus?", and the players change before she answers.
import test_tabs { css }
import server/scenarios { wait }
import ./club { Club }
import ./guests { club_with_guests }
import ./main { play }

with scenarios

const gus_is_gustavo = "Gus is now Gustavo, who has an account, so nobody was removed."

// Gus has played in round 1, and Gustavo has just joined.
fn before_the_takeover() -> Club {
  var club = club_with_guests()
  _ = club.draw()
  club.add("Gustavo")
  club
}

fn take_over_gus(club: Club) {
  call = Server.guests.take_over(club.id, club.player("Gus").id, "0042")
  expect club.person("Gustavo").send(call) is none
}

test "agreeing to remove Gus doesn't remove the account that has taken him over" with test_tabs {
  has_heard = each(true, false)
  play(() => {
    club = before_the_takeover()
    tab = club.open("olga", "/players")
    tab.click("Remove Gus")
    if not has_heard { tab.set_network(:hold_streams) }
    take_over_gus(club)
    wait(3s)
    expect tab.has_text(css("table"), "was Gus") == has_heard
    tab.click("Remove")
    expect club.attendance_of("Gustavo") is some(:present) and tab.is_visible(gus_is_gustavo)

    tab.set_network(:ok)
    wait(3s)
    tab.click("Remove Gustavo")
    tab.click("Remove")
    expect tab.texts(css(".player-name")) == ["Ann", "Bo", "Hal"]
  })
}
