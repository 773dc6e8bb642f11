import tasks
import test_tabs { css, open_tab }
import server/scenarios { anonymous, becomes_true, wait }
import ./account { join_by_form, joined }
import ./club { club_of }
import ./main { play }
import ./mixers

with scenarios

test "a player corrects a mistyped code, joins for later, and then checks in" with test_tabs {
  play(() => {
    (club, ann) = (club_of([]), joined("ann"))
    tab = ann.open_tab("/")
    tab.type("Mixer code", "AAAA-AAAA")
    tab.click("Find mixer")
    expect tab.is_visible("No mixer has that code. Check it with your organizer.")

    tab.type("Mixer code", club.code.lower_ascii().replace("-", " "))
    tab.click("Find mixer")
    expect tab.is_visible("olga invites you to") and tab.is_visible("Mar 5, 2027 · Riverside Park")
    tab.click("Join, and check in later")
    expect tab.texts(css("[aria-pressed=true]")) == ["Resting"]
    tab.click("Mark me present")
    expect tab.texts(css("[aria-pressed=true]")) == ["Present"]
    tab.visit("/")
    expect tab.is_visible("Riverside Park · Hosted by olga")
  })
}

test "a newcomer who opens the link makes an account, and lands on the invitation" with test_tabs {
  play(() => {
    club = club_of([])
    tab = open_tab("/join/{club.code}")
    join_by_form(tab, "ann")
    tab.click("I'm here and ready to play")
    expect tab.address() == "/mixers/{club.id}"
    expect tab.texts(css("[aria-pressed=true]")) == ["Present"]
  })
}

test "an organizer can play too, and their mixer is listed once" with test_tabs {
  play(() => {
    club = club_of([])
    club.open("olga").click("I'm playing too")
    expect club.attendance_of("olga") is some(:present)
    expect club.organizer.send(Server.mixers.mine()).size == 1
  })
}

test "joining again from an old screen doesn't wake a resting player" {
  play(() => {
    club = club_of(["ann"])
    club.mark("ann", :resting)
    _ = club.person("ann").send(Server.roster.join(club.code, :present))
    expect club.attendance_of("ann") is some(:resting)
  })
}

test "only the organizer marks someone else, and a stranger can't mark their way in" {
  play(() => {
    (club, mal) = (club_of(["ann", "bo"]), joined("mal"))
    rest_ann = Server.roster.mark(club.id, club.id_of("ann"), :resting)
    expect club.person("bo").send(rest_ann) fails e and e.kind is :forbidden
    expect mal.send(rest_ann) fails e and e.kind is :not_found
    club.organizer.send(rest_ann)
    expect club.attendance_of("ann") is some(:resting)

    expect club.organizer.send(Server.roster.mark(club.id, "nobody", :present)) fails e
      and e.kind is :not_found
    expect mal.send(Server.mixers.one(club.id)) fails e and e.kind is :not_found
    expect anonymous().send(Server.roster.invitation(club.code)) fails e and e.kind is :signed_out
  })
}

test "the list follows who is present, and offers a player only their own switch" with test_tabs {
  play(() => {
    club = club_of(["cy", "ann", "bo"])
    tab = club.open("ann", "/players")
    club.mark("cy", :resting)
    expect becomes_true(2s, () => tab.is_visible("2 present, 1 resting"))
    expect tab.texts(css(".player-name")) == ["ann", "bo", "cy"]
    expect tab.texts(css("tbody .status")) == ["Present", "Resting"]
    expect tab.is_visible("Mark ann resting") and not tab.is_visible("Remove bo")
  })
}

test "a removed player is shut out, and a new code keeps them from joining again" with test_tabs {
  play(() => {
    club = club_of(["ann", "bo"])
    (ann, tab) = (club.person("ann"), club.open("olga", "/players"))
    expect ann.send(club.removal_of("bo")) fails e and e.kind is :forbidden
    expect ann.send(Server.mixers.replace_code(club.id)) fails e and e.kind is :forbidden

    tab.click("Remove ann")
    tab.click("Remove")
    expect tab.texts(css(".player-name")) == ["bo"] and tab.is_visible(club.code)
    tab.click("Change code")
    tab.click("Change it")
    expect tab.is_visible(club.person("bo").send(Server.mixers.one(club.id)).code)
    expect ann.send(Server.roster.list(club.id)) fails e and e.kind is :not_found
    expect ann.send(Server.roster.join(club.code, :present)) fails e and e.kind is :not_found
  })
}

test "a player who leaves is taken back to their other mixers" with test_tabs {
  play(() => {
    tab = club_of(["ann"]).open("ann", "/players")
    tab.click("Leave this mixer")
    tab.click("Leave")
    expect tab.address() == "/" and tab.is_visible("No mixers yet")
  })
}

test "a player changes the name that the others see" with test_tabs {
  play(() => {
    club = club_of(["ann"])
    tab = club.open("ann")
    tab.click("Your account")
    tab.type("The name that other players see", "Ann W.")
    tab.click("Save name")
    expect club.players()[0].name == "Ann W."
  })
}

test "the link that a player copies leads to the invitation" with test_tabs {
  play(() => {
    club = club_of(["ann"])
    tab = club.open("ann", "/players")
    tab.click("Copy link")
    expect tab.copied() is some(link)
      and link.starts_with("http")
      and link.ends_with("/join/{club.code}")
  })
}

test "someone who keeps guessing codes is stopped for a while, and nobody else is" with test_tabs {
  set_time_limit(3m)
  play(() => {
    var club = club_of([])
    mal = joined("mal")
    replies = tasks.map_index(320, i => if i % 2 == 0 {
      mal.post_call(Server.roster.invitation("GUESS{i}"))
    } else {
      mal.post_call(Server.roster.join("GUESS{i}", :present))
    })

    expect replies.count(reply => reply.contains("No mixer has that code.")) == 300

    // A lucky guess gets the same answer as any other.
    too_many = "You've tried too many codes. Try again in an hour."
    expect mal.send(Server.roster.join(club.code, :present)) fails e and e.message == too_many
    expect mal.open_tab("/join/{club.code}").is_visible(too_many)
    club.add("ann")

    wait(70m)
    expect mal.send(Server.roster.join(club.code, :present)) == club.id
  })
}

test "whoever leaves, or removes a player, is told whether there's a way back" with test_tabs {
  play(() => {
    (club, is_finished) = (club_of(["ann"]), each(false, true))
    club.set_finished(is_finished)
    (name, button, accept) =
      each(("ann", "Leave this mixer", "Leave"), ("olga", "Remove ann", "Remove"))
    tab = club.open(name, "/players")
    tab.click(button)
    is_warned = tab.has_text(css("dialog"), "can't join again")
    tab.click(accept)
    expect club.players().is_empty()

    rejoining = club.person("ann").post_call(Server.roster.join(club.code, :present))
    expect is_warned == (rejoining.status() != 200)
  })
}

test "a code still works after a mail program has changed its hyphen to a dash" with test_tabs {
  play(() => {
    (club, tab) = (club_of([]), joined("ann").open_tab("/"))
    tab.type("Mixer code", club.code.replace("-", "\u{a0}– "))
    tab.click("Find mixer")
    expect tab.is_visible("olga invites you to")
    tab.click("I'm here and ready to play")
    expect tab.address() == "/mixers/{club.id}"
  })
}
