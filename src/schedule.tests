// The games as each person's page shows them.
import test_tabs { css }
import server/scenarios { wait }
import ./club { club_of, four, report_on, score, wait_for }
import ./main { play }
import ./scores

with scenarios

test "a score is reported, disputed and confirmed, and each side reads it as theirs"
    with test_tabs {
  play(() => {
    club = club_of(four)
    _ = club.draw()
    (ann, di, bo) =
      (club.open("ann", "/rounds"), club.open("di", "/rounds"), club.open("bo", "/rounds"))
    expect ann.texts(css(".seat")) == ["ann", "di", "bo", "cy"] and bo.texts(css(".me")) == ["bo"]
    report_on(ann, "11", "7")
    wait_for(di, "ann reported that you won 11–7.")
    expect not di.is_visible("Confirm score") and not ann.is_visible("Confirm score")

    wait_for(bo, "ann reported that you lost 7–11.")
    bo.click("That's not right")
    report_on(bo, "9", "11")
    wait_for(di, "bo reported that you lost 9–11.")
    expect di.is_visible("Unconfirmed") and di.count(css(".won")) == 0
    di.click("Confirm score")
    wait_for(ann, "Reported by bo, confirmed by di")
    expect ann.texts(css(".points")) == ["9", "11"] and ann.texts(css(".won")) == ["11"]
  })
}

test "an impossible score is explained" with test_tabs {
  play(() => {
    club = club_of(four)
    _ = club.draw()
    tab = club.open("cy", "/rounds")
    report_on(tab, "111", "7")
    expect tab.is_visible("Enter a score from 0 to 99.")
    report_on(tab, "7", "7")
    expect tab.is_visible("A game can't end in a tie. Play one more point.")
  })
}

test "a confirmation goes through once, whatever the network does" with test_tabs {
  play(() => {
    club = club_of(four)
    club.person("ann").send(Server.scores.report(club.draw().games[0].id, none, score(11, 7)))
    tab = club.open("cy", "/rounds")
    tab.set_network(each(:lost_request(1), :lost_reply(1), :repeat(5s)))
    tab.click("Confirm score")
    wait(45s)
    expect tab.is_visible("Reported by ann, confirmed by cy")
    expect not tab.has_text(css("body"), "already confirmed")
  })
}

test "a score that changes on the screen takes a second press to confirm" with test_tabs {
  play(() => {
    club = club_of(four)
    id = club.draw().games[0].id
    club.person("ann").send(Server.scores.report(id, none, score(11, 7)))
    tab = club.open("cy", "/rounds")
    club.person("ann").send(Server.scores.report(id, score(11, 7), score(11, 0)))
    wait_for(tab, "you lost 0–11")
    tab.click("Confirm score")
    expect tab.has_text(css("body"), "has changed since") and tab.is_visible("Unconfirmed")
    tab.click("Confirm score")
    expect tab.is_visible("Confirmed")
  })
}
