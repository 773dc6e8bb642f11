// Olga acts on a player from a page that hasn't heard of a takeover.
import test_tabs { BrowserTab, css }
import server/scenarios { wait }
import ./club { Club }
import ./main { play }
import ./namesakes { messages }
import ./removal { before_the_takeover, take_over_gus }
import ./roster

with scenarios

const has_gone = "That player isn't in this mixer any more."
const try_again = "Gustavo has taken over Gus, so nothing was changed. You can try again."

type Act = remove | mark | ask

fn act_on_gustavo(tab: BrowserTab, act: Act) {
  match act {
    :remove => {
      tab.click("Remove Gustavo")
      tab.click("Remove")
    }
    :mark => tab.click("Mark Gustavo resting")
    :ask => {
      if tab.count(css("dialog")) == 0 { tab.click("Ask for a game together") }
      tab.type("Player", "Ann")
      tab.type("Partner", "Gustavo")
      tab.press("tab")
      tab.click("Put them down")
    }
  }
}

// Her phone has no signal until `meanwhile` is over.
fn act_offline(club: Club, act: Act, meanwhile: fn()) -> BrowserTab {
  tab = club.open("olga", "/players")
  tab.set_network(:offline)
  act_on_gustavo(tab, act)
  meanwhile()
  tab.set_network(:ok)
  wait(10s)
  tab
}

fn is_told(tab: BrowserTab, message: Str) -> Bool {
  messages(tab).map(it => it.replace(" Dismiss", "")) == [Text(message)]
}

test "she's told that Gustavo has taken over Gus, nothing changes, and trying again works"
    with test_tabs {
  act = each(Act.remove, :mark, :ask)
  play(() => {
    club = before_the_takeover()
    tab = act_offline(club, act, () => take_over_gus(club))
    expect is_told(tab, try_again)
    expect club.attendance_of("Gustavo") is some(:present) and club.request() is none

    act_on_gustavo(tab, act)
    expect messages(tab) == []
    match act {
      :remove => expect tab.texts(css(".player-name")) == ["Ann", "Bo", "Hal"]
      :mark => expect club.attendance_of("Gustavo") is some(:resting)
      :ask => expect club.request() == "Ann & Gustavo"
    }
  })
}

test "she's told that he has gone if he has left, whether or not he took over Gus first"
    with test_tabs {
  (act, takes_over) = (each(Act.remove, :mark, :ask), each(false, true))
  play(() => {
    club = before_the_takeover()
    tab = act_offline(club, act, () => {
      if takes_over { take_over_gus(club) }
      club.person("Gustavo").send(Server.roster.remove(club.id, club.id_of("Gustavo"), :account))
    })

    expect is_told(tab, has_gone)
  })
}
