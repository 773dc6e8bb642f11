import tasks
import test_tabs { css }
import server/scenarios { wait }
import ./account { joined }
import ./club { club_of, club_with_guests }
import ./main { play }
import ./pins

with scenarios

test "the organizer adds one guest after another, and they're marked as guests" with test_tabs {
  play(() => {
    club = club_of(["Ann", "Bo"], courts: 1)
    tab = club.open("olga", "/players")
    expect tab.attribute("Their four-digit PIN", "type") == "password"
    for (name, pin) in [(" Gus ", "0042"), ("Hal", "7391")] {
      tab.type("Guest's name", name)
      tab.type("Their four-digit PIN", pin)
      tab.click("Add guest")
      expect tab.value("Guest's name") == "" and tab.value("Their four-digit PIN") == ""
      expect tab.is_focused("Guest's name")
      wait(1s)
    }

    expect tab.is_visible("4 present, 0 resting") and club.player("Gus").is_guest
    _ = club.draw()
    ann = club.open("Ann", "/players")
    expect ann.texts(css(".person:has(.badge:not(.you)) .player-name")) == ["Gus", "Hal"]
    expect not ann.is_visible("Add guest") and not ann.is_visible("Remove Gus")
    ann.click("Standings")
    expect ann.texts(css(".person")) == ["Gus Guest", "Hal Guest", "Ann You", "Bo"]
    ann.click("Rounds")
    expect ann.texts(css(".seat")) == ["Gus", "Bo", "Hal", "Ann"]
  })
}

test "a guest's badge doesn't push Remove off a phone" with test_tabs {
  play(() => {
    club = club_of([])
    club.add_guest("Alexandra Johnson", "0042")
    tab = club.open("olga", "/players")
    tab.resize(390, 800)
    button = tab.bounding_box("Remove Alexandra Johnson")
    expect button.x + button.width <= 390.0
  })
}

test "a name that's taken or blank is refused, and so is any PIN but four digits" with test_tabs {
  play(() => {
    club = club_with_guests()
    (taken, bad_pin) = ("There's already a player with that name.", "Enter a PIN of four digits.")
    tab = club.open("olga", "/players")
    for (name, pin, reason) in [
      (" gus ", "1234", taken),
      ("Ida", "123", bad_pin),
      ("ANN", "1234", taken),
      ("Ida", "12345", bad_pin),
      ("  ", "1234", "Enter a name of up to 100 characters."),
      ("Ida", "12a4", bad_pin),
    ] {
      tab.type("Guest's name", name)
      tab.type("Their four-digit PIN", pin)
      tab.click("Add guest")
      expect tab.is_visible(reason)
      wait(1s)

      // The server doesn't rely on the page for that, and doesn't quote the PIN.
      body = "\{\"mixer_id\":\"{club.id}\",\"name\":\"{name}\",\"pin\":\"{pin}\"}"
      reply = club.organizer.post("/_calls/guests/add", body)
      expect reply.text_at("kind") == "invalid" and not reply.contains(pin)
    }

    expect club.players().size == 4
  })
}

test "whatever trimming takes from a name is blank, so it can't leave a blank name" {
  for number in 0..=0x10ffff {
    letter = "{Char.of(number) else continue}"
    expect unicode.trim(letter) == letter or letter.is_blank()
  }
}

test "only the organizer looks after guests, and an account may share a guest's name" {
  play(() => {
    var club = club_with_guests()
    (gus, removal) = (club.player("Gus").id, club.removal_of("Gus"))
    for call in [
      Server.guests.add(club.id, "Ida", "1234"),
      Server.roster.mark(club.id, gus, :resting),
      Server.pins.set_pin(club.id, gus, "5555"),
      removal,
      Server.guests.bring_back(club.id, gus, "5555"),
      removal,
    ] {
      expect club.person("Ann").send(call) fails e and e.kind is :forbidden
      club.organizer.send(call)
    }

    expect club.person("Ann").send(Server.guests.removed(club.id, "Gus")) fails e
      and e.kind is :forbidden
    for id in [gus, club.id_of("Ann")] {
      expect club.organizer.send(Server.pins.set_pin(club.id, id, "5555")) fails e
        and e.kind is :not_found
    }

    club.add("Hal")
    expect club.players().map(it => (it.name, it.is_guest))
      == [("Hal", true), ("Ida", true), ("Ann", false), ("Bo", false), ("Hal", false)]
  })
}

test "guests count toward the 120, even when they're added all at once" {
  play(() => {
    club = club_with_guests()
    replies = tasks.map_index(
      118,
      i => club.organizer.post_call(Server.guests.add(club.id, "Guest {i}", "1234")),
    )
    full = "This mixer is full, with 120 players."
    expect replies.count(reply => reply.status() == 200) == 116
    expect replies.count(reply => reply.contains(full)) == 2
    expect joined("Ida").send(Server.roster.join(club.code, :present)) fails e and e.message == full
  })
}

test "a guest is added once, whatever the network does" with test_tabs {
  play(() => {
    club = club_of([])
    tab = club.open("olga", "/players")
    tab.type("Guest's name", "Gus")
    tab.type("Their four-digit PIN", "0042")
    tab.set_network(each(:lost_request(1), :lost_reply(1), :repeat(5s)))
    tab.click("Add guest")
    wait(45s)
    expect tab.texts(css(".player-name")) == ["Gus"] and tab.value("Guest's name") == ""
  })
}
