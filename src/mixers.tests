import test_tabs { css }
import time
import server/scenarios
import ./account { joined }
import ./club { club_of }
import ./main { play }

pub fn friday() -> Details {
  day = time.Date.parse("2027-03-05") else never
  Details { title: "Friday Dinks", venue: "Riverside Park", day, minimum_games: 2 }
}

test "an organizer's mixers are listed, latest first, and for nobody else"
    with scenarios, test_tabs {
  play(() => {
    tab = joined("olga").open_tab("/")
    expect tab.is_visible("No mixers yet")
    for (title, day) in [
      ("Spring", "2027-04-02"), ("Summer", "2027-07-02"), ("Winter", "2027-01-08"),
    ] {
      tab.click("Host a mixer")
      tab.type("Name", title)
      tab.type("Day", day)
      tab.click("Create mixer")
      tab.visit("/")
    }

    expect tab.texts(css(".mixer-card h2")) == ["Summer", "Spring", "Winter"]
    expect joined("ann").send(Server.mixers.mine()).is_empty()
  })
}

test "only the organizer edits the details, and not from a form that's behind"
    with scenarios, test_tabs {
  play(() => {
    club = club_of(["ann"])
    rename = Server.mixers.update(club.id, Edit.of(friday(), Details { ..friday(), title: "Mine" }))
    expect club.person("ann").send(rename) fails e and e.kind is :forbidden

    tab = club.open("olga", "/setup")
    tab.type("Name", "Saturday Dinks")
    tab.type("Games needed to qualify for the title", "0")
    tab.click("Save")
    expect tab.is_visible("Choose a number from 1 to 60.")
    tab.type("Games needed to qualify for the title", "3")
    tab.click("Save")
    expect tab.texts(css("h1")) == ["Saturday Dinks"]
    expect club.olga.send(rename) fails e and e.code == "changed_elsewhere"
    expect club.olga.send(Server.mixers.one(club.id)).details.minimum_games == 3
  })
}
