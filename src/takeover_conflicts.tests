// The organizer acts on a player just as a takeover changes who they are.
import calls { Edit, Seen }
import tasks
import test_tabs { BrowserTab, css }
import server/scenarios { wait }
import ../share/limits { max_players }
import ./account
import ./club { Club, before_the_takeover, messages, score }
import ./guest_scores
import ./main { play }
import ./pins
import ./requests
import ./roster
import ./takeover

with scenarios

const has_gone = "That player isn't in this mixer any more."
const guest_gone = "That guest isn't in this mixer any more."
const is_gustavo = "Gus is now Gustavo, who has an account, so nothing was changed."
const try_again = "Gustavo has taken over Gus, so nothing was changed. You can try again."

// ## From a page that hasn't heard of the takeover

type Act = remove | mark | ask

fn act_on_gustavo(tab: BrowserTab, act: Act) {
  match act {
    :remove => {
      tab.click("Remove Gustavo")
      tab.click("Remove")
    }
    :mark => tab.click("Mark Gustavo resting")
    :ask => {
      if tab.count(css("dialog")) == 0 { tab.click("Ask for a game together") }
      tab.type("Player", "Ann")
      tab.type("Partner", "Gustavo")
      tab.press("tab")
      tab.click("Put them down")
    }
  }
}

// Her phone has no signal until `meanwhile` is over.
fn act_offline(club: Club, act: Act, meanwhile: fn()) -> BrowserTab {
  tab = club.open("olga", "/players")
  tab.set_network(:offline)
  act_on_gustavo(tab, act)
  meanwhile()
  tab.set_network(:ok)
  wait(10s)
  tab
}

fn is_told(tab: BrowserTab, message: Str) -> Bool {
  messages(tab).map(it => it.replace(" Dismiss", "")) == [Text(message)]
}

test "she's told that Gustavo has taken over Gus, nothing changes, and trying again works"
    with test_tabs {
  act = each(Act.remove, :mark, :ask)
  play(() => {
    club = before_the_takeover()
    tab = act_offline(club, act, () => club.take_over_gus())
    expect is_told(tab, try_again)
    expect club.attendance_of("Gustavo") is some(:present) and club.request() is none

    act_on_gustavo(tab, act)
    expect messages(tab) == []
    match act {
      :remove => expect tab.texts(css(".player-name")) == ["Ann", "Bo", "Hal"]
      :mark => expect club.attendance_of("Gustavo") is some(:resting)
      :ask => expect club.request() == "Ann & Gustavo"
    }
  })
}

test "a request can be tried again just as it stands, however she picked him" with test_tabs {
  is_typed = each(true, false)
  play(() => {
    club = before_the_takeover()
    tab = club.open("olga", "/players")
    tab.click("Ask for a game together")
    for (field, name) in [("Player", "Ann"), ("Partner", "Gustavo")] {
      tab.click(field)
      if is_typed { tab.type(field, name) } else { tab.click(css("[role=option]", text: name)) }
    }

    tab.press("tab")
    tab.set_network(:offline)
    tab.click("Put them down")
    club.take_over_gus()
    tab.set_network(:ok)
    wait(10s)
    expect is_told(tab, try_again)
    tab.click("Put them down")
    expect club.request() == "Ann & Gustavo" and messages(tab) == []
  })
}

test "a new PIN that arrives after the takeover closes its dialog, and she's told who Gus is now"
    with test_tabs {
  play(() => {
    club = before_the_takeover()
    tab = club.open("olga", "/players")
    tab.click("New PIN for Gus")
    tab.type("New four-digit PIN", "7391")
    tab.set_network(:offline)
    tab.click("Save PIN")
    club.take_over_gus()
    tab.set_network(:ok)
    wait(10s)
    expect tab.count(css("dialog")) == 0 and is_told(tab, is_gustavo)
  })
}

test "she's told that he has gone if he has left, whether or not he took over Gus first"
    with test_tabs {
  (act, takes_over) = (each(Act.remove, :mark, :ask), each(false, true))
  play(() => {
    club = before_the_takeover()
    tab = act_offline(club, act, () => {
      if takes_over { club.take_over_gus() }
      club.leave("Gustavo")
    })

    expect is_told(tab, has_gone)
  })
}

// What someone is told by each call that names this account, and then by each that names this
// guest.
fn refusals(club: Club, name: Str, account_id: Str, guest_id: Str) -> List<Text> {
  (caller, game, ann) = (club.person(name), club.first_game().id, club.id_of("Ann"))
  [
    caller.post_call(Server.roster.mark(club.id, account_id, :resting)),
    caller.post_call(Server.roster.remove(club.id, account_id, :account)),
    caller.post_call(Server.requests.ask(club.id, account_id, ann)),
    caller.post_call(Server.requests.ask(club.id, ann, account_id)),
    caller.post_call(Server.pins.set_pin(club.id, guest_id, "5555")),
    caller.post_call(Server.guest_scores.report(game, guest_id, none, score(11, 6), "0042")),
    caller.post_call(Server.guest_scores.confirm(game, guest_id, Seen.of(score(11, 6)), "0042")),
  ].map(reply => reply.text_at("message"))
}

test "only the organizer hears of the takeover, by any call, and only while he's in the mixer" {
  (has_left, has_rejoined) = each((false, false), (true, false), (true, true))
  play(() => {
    var club = before_the_takeover()
    (account, gus) = (club.id_of("Gustavo"), club.player("Gus").id)
    club.take_over_gus()
    if has_left { club.leave("Gustavo") }
    if has_rejoined { club.add("Gustavo") }

    is_here = has_rejoined or not has_left
    (of_account, of_guest) = if is_here { (try_again, is_gustavo) } else { (has_gone, guest_gone) }
    expect refusals(club, "olga", account, gus)
      == List.filled(4, Text(of_account)) + List.filled(3, Text(of_guest))
    for name in ["Ann", "Gustavo"] {
      if name == "Gustavo" and not is_here { continue }
      expect not club.person(name).post_call(Server.roster.list(club.id)).contains(account)
      expect refusals(club, name, account, gus)
        == List.filled(2, Text("Only the organizer can do that for another player."))
          + List.filled(3, Text("Only the organizer can do that."))
          + List.filled(2, Text(guest_gone))
    }
  })
}

test "of removing the account and a takeover at once, he either goes or she's told why not" {
  play(() => {
    club = before_the_takeover()
    (removal, gus) = (club.removal_of("Gustavo"), club.player("Gus").id)
    simulate(only: [], () => {
      replies = tasks.map_index(2, i => if i == 0 {
        club.organizer.post_call(removal)
      } else {
        club.person("Gustavo").post_call(Server.takeover.take_over(club.id, gus, "0042"))
      })

      is_here = club.players().any(it => it.name == "Gustavo")
      expect if is_here { replies[0].contains(try_again) } else { replies[0].status() == 200 }
    })
  })
}

// ## While she's being asked whether to remove someone

const gus_is_gustavo = "Gus is now Gustavo, who has an account, so nobody was removed."

test "agreeing to remove Gus doesn't remove the account that has taken him over" with test_tabs {
  has_heard = each(true, false)
  play(() => {
    club = before_the_takeover()
    tab = club.open("olga", "/players")
    tab.click("Remove Gus")
    if not has_heard { tab.set_network(:offline) }
    club.take_over_gus()
    wait(3s)
    expect tab.has_text(css("table"), "was Gus") == has_heard
    tab.set_network(:ok)
    tab.click("Remove")
    expect club.attendance_of("Gustavo") is some(:present) and tab.is_visible(gus_is_gustavo)

    wait(3s)
    tab.click("Remove Gustavo")
    tab.click("Remove")
    expect tab.texts(css(".player-name")) == ["Ann", "Bo", "Hal"]
  })
}

test "an account that only changes its name meanwhile is still removed" with test_tabs {
  name = each("Ann", "Gustavo")
  play(() => {
    club = before_the_takeover()
    club.take_over_gus()
    tab = club.open("olga", "/players")
    tab.click("Remove {name}")
    _ = club.person(name).send(Server.account.rename(Edit.of(name, "Zed")))
    wait(3s)
    tab.click("Remove")
    expect tab.is_visible("3 present, 0 resting") and not tab.is_visible("Zed")
  })
}

test "she's told even if the takeover moves his row to the end of the largest mixer's table"
    with test_tabs {
  play(() => {
    club = before_the_takeover()
    for i in 5..max_players { club.add_guest("Gus {i}", "0042") }
    tab = club.open("olga", "/players")
    expect tab.count(css(".player-name")) == max_players
    tab.click("Remove Gus")
    club.take_over_gus()
    wait(3s)
    tab.click("Remove")
    expect club.attendance_of("Gustavo") is some(:present) and tab.is_visible(gus_is_gustavo)
  })
}

test "of a removal and a takeover at once, only one is taken, and the account stays" {
  play(() => {
    club = before_the_takeover()
    (gus, removal) = (club.player("Gus").id, club.removal_of("Gus"))
    simulate(only: [], () => {
      replies = tasks.map_index(2, i => if i == 0 {
        club.organizer.post_call(removal)
      } else {
        club.person("Gustavo").post_call(Server.takeover.take_over(club.id, gus, "0042"))
      })

      expect replies.count(reply => reply.status() == 200) == 1
      expect club.attendance_of("Gustavo") is some(:present)
    })
  })
}

test "a question about the account goes when it takes over a guest, and nobody is removed"
    with test_tabs {
  play(() => {
    club = before_the_takeover()
    tab = club.open("olga", "/players")
    tab.click("Remove Gustavo")
    club.take_over_gus()
    wait(3s)
    expect tab.count(css("dialog")) == 0 and club.attendance_of("Gustavo") is some(:present)
  })
}
