// Bringing back a removed guest. The organizer types their name, which may be someone else's too.
import calls
import tasks
import test_tabs { BrowserTab, css }
import server/scenarios { wait }
import ./club { Club, club_of, club_with_guests, friday, messages, score }
import ./guest { Pin }
import ./guests
import ./main { play }
import ./mixer { Details }
import ./mixers
import ./roster

with scenarios

const is_it_sam = "Is this the Sam who has 2 confirmed games?"
const tell_them_apart = "A removed guest has that name. Enter one that tells the two apart."

// The title takes three games. Sam wins two by 11–2, and is removed.
fn after_sam_has_gone() -> Club {
  club = club_of(["Ann", "Bo", "Cy"], courts: 1, details: Details { ..friday(), minimum_games: 3 })
  club.add_guest("Sam", "0042")
  for _ in 0..2 { club.play_round(["Sam"], 11, 2) }
  club.remove("Sam")
  club
}

fn add_on(tab: BrowserTab, name: Str, pin: Pin) {
  tab.type("Guest's name", name)
  tab.type("Their four-digit PIN", pin)
  tab.click("Add guest")
}

test "a second Sam is asked for another name, and gets none of the first one's games"
    with test_tabs {
  play(() => {
    club = after_sam_has_gone()
    tab = club.open("olga", "/players")
    add_on(tab, " sam ", "0042")
    expect club.players().size == 3
    expect tab.has_text(css("dialog"), is_it_sam)
    tab.click("No, someone else")
    expect tab.is_visible(tell_them_apart)
    expect tab.texts(css(".player-name")) == ["Ann", "Bo", "Cy"]

    wait(1s)
    add_on(tab, "Sam B", "0042")
    expect tab.texts(css(".player-name")) == ["Ann", "Bo", "Cy", "Sam B"]
    club.play_round(["Sam B"], 9, 11)
    expect club.averages() == ["Sam 18/2", "Bo 2/3", "Cy 2/3", "Sam B -2/1", "Ann -20/3"]
    expect club.title_holders() == ["Bo", "Cy"]
  })
}

test "the same Sam comes back with his games and the new PIN, whatever the network does"
    with test_tabs {
  play(() => {
    club = after_sam_has_gone()
    tab = club.open("olga", "/players")
    add_on(tab, " sam ", "7391")
    expect tab.has_text(css("dialog"), is_it_sam)
    tab.set_network(each(:ok, :lost_request(1), :lost_reply(1), :repeat(5s)))
    tab.click("Yes, same person")
    wait(45s)
    expect tab.texts(css(".player-name")) == ["Ann", "Bo", "Cy", "Sam"]
    expect tab.is_visible("4 present, 0 resting") and tab.is_visible("PIN changed")
    expect tab.value("Guest's name") == "" and tab.value("Their four-digit PIN") == ""
    expect club.averages()[0] == "Sam 18/2" and club.title_holders().is_empty()

    _ = club.draw()
    expect club.report_as("Sam", "olga", "0042", score(11, 9)).contains("is wrong")
    expect club.report_as("Sam", "olga", "7391", score(11, 9)) == "taken"
  })
}

test "a guest who is brought back looks like one who was added, with no warning" with test_tabs {
  width = each(390, 1280)
  play(() => {
    tab = after_sam_has_gone().open("olga", "/players")
    tab.resize(width, 800)
    add_on(tab, " sam ", "7391")
    expect messages(tab) == []
    tab.click("Yes, same person")
    expect tab.texts(css(".player-name")) == ["Ann", "Bo", "Cy", "Sam"]
    expect tab.value("Guest's name") == "" and tab.value("Their four-digit PIN") == ""
    expect tab.is_focused("Guest's name") and messages(tab) == []
    wait(1m)
    expect messages(tab) == []
    tab.click("Play")
    expect messages(tab) == []
  })
}

test "a no keeps the name and asks for another, and a later yes leaves no message" with test_tabs {
  play(() => {
    tab = after_sam_has_gone().open("olga", "/players")
    add_on(tab, " sam ", "7391")
    if each(true, false) { tab.click("No, someone else") } else { tab.press("escape") }
    expect tab.texts(css(".player-name")) == ["Ann", "Bo", "Cy"]
    expect tab.value("Guest's name") == " sam " and tab.is_focused("Guest's name")
    expect messages(tab) == [tell_them_apart]

    wait(1s)
    tab.click("Add guest")
    tab.click("Yes, same person")
    expect tab.texts(css(".player-name")) == ["Ann", "Bo", "Cy", "Sam"]
    expect tab.is_visible("PIN changed") and messages(tab) == []
  })
}

test "after Escape, another name is added with the PIN that was already typed" with test_tabs {
  play(() => {
    club = club_of(["Ann", "Bo", "Cy"], courts: 1)
    club.add_guest("Sam", "0042")
    club.play_round(["Sam"], 11, 6)
    club.remove("Sam")
    tab = club.open("olga", "/players")
    add_on(tab, "Sam", "0042")
    expect tab.is_visible("Is this the Sam who has 1 confirmed game?")
    tab.press("escape")
    wait(1s)
    tab.type("Guest's name", "Sam B")
    tab.click("Add guest")
    expect tab.texts(css(".player-name")) == ["Ann", "Bo", "Cy", "Sam B"] and messages(tab) == []
    expect club.averages().filter(line => line.starts_with("Sam")) == ["Sam 5/1", "Sam B 0/0"]
  })
}

test "a key that's pressed as the question appears doesn't say yes" with test_tabs {
  play(() => {
    club = after_sam_has_gone()
    tab = club.open("olga", "/players")
    add_on(tab, "Sam", "7391")
    wait(1s)
    tab.press(each("enter", "escape"))
    expect tab.count(css("dialog")) == 0 and tab.texts(css(".player-name")) == ["Ann", "Bo", "Cy"]
  })
}

test "nobody comes back under a name that an account has taken, before the question or during it"
    with test_tabs {
  play(() => {
    var club = after_sam_has_gone()
    (tab, is_during) = (club.open("olga", "/players"), each(false, true))
    if is_during { add_on(tab, "Sam", "7391") }
    club.add("SAM")
    wait(2s)
    if is_during { tab.click("Yes, same person") } else { add_on(tab, "Sam", "7391") }
    expect messages(tab) == ["There's already a player with that name."]
    expect tab.value("Guest's name") == "Sam"
    expect tab.texts(css(".player-name")) == ["Ann", "Bo", "Cy", "SAM"]
  })
}

test "of two answers at once, one brings the guest back and the other changes nothing" {
  play(() => {
    club = club_of([])
    club.add_guest("Sam", "0042")
    sam = club.player("Sam").id
    club.remove("Sam")
    replies = tasks.map_index(
      2,
      _ => club.organizer.post_call(Server.guests.bring_back(club.id, sam, "7391")),
    )
    expect replies.count(reply => reply.contains("already been brought back")) == 1
    expect club.player("Sam").pin_changes == 1
  })
}

test "a removed guest can be brought back, but only in their own mixer" {
  play(() => {
    club = club_with_guests()
    hal = club.player("Hal").id
    club.organizer.send(Server.roster.mark(club.id, hal, :resting))
    club.remove("Hal")
    other = Club { ..club, id: club.organizer.send(Server.mixers.host(friday(), 1)) }
    expect club.organizer.send(Server.guests.bring_back(other.id, hal, "2468")) fails e
      and e.kind is :not_found
    other.add_guest("Hal", "7391")
    expect other.player("Hal").id != hal

    club.bring_back("hal", "2468")
    expect club.player("Hal").id == hal and club.player("Hal").attendance is :present
    expect club.player("Hal").pin_changes == 1
    club.organizer.send(Server.mixers.delete(club.id))
    expect other.player("Hal").is_guest
  })
}
