import calls
import tasks
import test_tabs { css }
import time
import server/scenarios
import ./account { joined }
import ./club { club_of, four, friday, score }
import ./main { play }
import ./scores

test "an organizer's mixers are listed, latest first, and for nobody else"
    with scenarios, test_tabs {
  play(() => {
    tab = joined("olga").open_tab("/")
    expect tab.is_visible("No mixers yet")
    for (title, day) in [
      ("Spring", "2027-04-02"), ("Summer", "2027-07-02"), ("Winter", "2027-01-08"),
    ] {
      tab.click("Host a mixer")
      tab.type("Name", title)
      tab.type("Day", day)
      tab.click("Create mixer")
      tab.visit("/")
    }

    expect tab.texts(css(".mixer-card h2")) == ["Summer", "Spring", "Winter"]
    expect joined("ann").send(Server.mixers.mine()).is_empty()
  })
}

test "only the organizer edits the details, and not from a form that's behind"
    with scenarios, test_tabs {
  play(() => {
    club = club_of(["ann"])
    rename = Server.mixers.update(club.id, Edit.of(friday(), Details { ..friday(), title: "Mine" }))
    expect club.person("ann").send(rename) fails e and e.kind is :forbidden

    tab = club.open("olga", "/setup")
    tab.type("Name", "Saturday Dinks")
    tab.type("Games needed to qualify for the title", "0")
    tab.click("Save")
    expect tab.is_visible("Choose a number from 1 to 60.")
    tab.type("Games needed to qualify for the title", "3")
    tab.click("Save")
    expect tab.texts(css("h1")) == ["Saturday Dinks"]
    expect club.organizer.send(rename) fails e and e.code == "changed_elsewhere"
    expect club.organizer.send(Server.mixers.one(club.id)).details.minimum_games == 3
  })
}

test "a mixer whose day has passed still takes scores, and can't be deleted" with scenarios {
  play(() => {
    club = club_of(four)
    last_year = Details { ..friday(), day: time.Date.parse("2026-03-06") else never }
    _ = club.organizer.send(Server.mixers.update(club.id, Edit.of(friday(), last_year)))
    club.person("ann").send(Server.scores.report(club.draw().games[0].id, none, score(11, 0)))
    expect club.organizer.send(Server.mixers.delete(club.id)) fails e
      and e.message.contains("Play has begun")
  })
}

test "only the organizer deletes a mixer, and it then leaves its players' lists"
    with scenarios, test_tabs {
  play(() => {
    club = club_of(["ann"])
    expect club.person("ann").send(Server.mixers.delete(club.id)) fails e and e.kind is :forbidden
    tab = club.open("olga")
    tab.click("Delete mixer")
    tab.click("Delete")
    expect tab.is_visible("No mixers yet")
    expect club.person("ann").send(Server.mixers.mine()).is_empty()
  })
}

test "one account can host a mixer a day for five years, but can't fill the server" with scenarios {
  set_time_limit(5m)
  play(() => {
    (olga, hosting) = (joined("olga"), Server.mixers.host(friday(), 1))
    for _ in 0..1998 { _ = olga.send(hosting) }
    replies = tasks.map_index(4, _ => olga.post_call(hosting))
    expect replies.count(reply => reply.contains("An account can host up to 2,000 mixers.")) == 2
    _ = joined("pat").send(hosting)

    hosted = olga.send(Server.mixers.mine())
    expect hosted.size == 2000
    olga.send(Server.mixers.set_finished(hosted[0].id, true))
    olga.send(Server.mixers.delete(hosted[1].id))
    _ = olga.send(hosting)
  })
}
