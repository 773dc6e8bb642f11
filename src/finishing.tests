// Finishing a mixer, and the title that it awards.
import calls { Edit, Seen }
import tasks
import test_tabs { css }
import server/scenarios { wait }
import ./access
import ./account { joined }
import ./club {
  Club, after_anns_loss, after_three_games, club_of, for_ann, friday, score, wait_for,
}
import ./courts
import ./draws
import ./main { play }
import ./mixer { Details, MinimumGames }
import ./mixers
import ./roster
import ./schedule { Status }
import ./scores

with scenarios

test "finishing awards the title and locks the mixer, until it's reopened" with test_tabs {
  play(() => {
    club = after_three_games()
    (id, ed) = (club.draw().games[0].id, club.person("ed"))
    expect ed.send(Server.mixers.set_finished(club.id, true)) fails e and e.kind is :forbidden
    tab = club.open("olga")
    tab.click("Finish mixer")
    expect tab.has_text(css("dialog"), "1 game has no confirmed score, and won't count.")
    tab.click("Finish")
    expect tab.is_visible("Champion") and tab.texts(css(".banner h2")) == ["di"]
    expect not club.open("ed", "/rounds").is_visible("Report score")

    reporting = Server.scores.report(id, none, score(11, 0))
    expect ed.send(reporting) fails e and e.message == access.has_finished
    expect joined("flo").send(Server.roster.join(club.code, :present)) fails e
      and e.message == access.has_finished
    expect club.organizer.send(Server.mixers.update(club.id, Edit.of(friday(), friday()))) fails e
      and e.message == access.has_finished
    for call in [
      Server.scores.confirm(id, Seen.of(score(11, 0))),
      Server.scores.call_off(id, Seen.of(Status.in_play)),
      Server.scores.reopen(id, Seen.of(Status.in_play)),
      Server.draws.draw(club.id, 5),
      Server.draws.take_back(club.id, id.round_id),
      Server.roster.mark(club.id, club.id_of("ed"), :resting),
      Server.courts.add(club.id, "Court 3"),
      Server.mixers.delete(club.id),
    ] {
      expect club.organizer.send(call) fails e and e.message == access.has_finished
    }

    tab.click("Reopen mixer")
    ed.send(reporting)
  })
}

// Ann and Di win the only game 11–6, and Olga finishes.
fn finished_after_one_game(minimum_games: MinimumGames) -> Club {
  details = Details { ..friday(), minimum_games }
  club = club_of(["Ann", "Bo", "Cy", "Di"], courts: 1, details: details)
  club.play_round(["Ann", "Di"], 11, 6)
  club.set_finished(true)
  club
}

test "two who are level are joint champions, on Standings and on the big screen" with test_tabs {
  play(() => {
    club = finished_after_one_game(1)
    for tab in [club.open("olga", "/standings"), club.organizer.open_tab("/board/{club.id}")] {
      expect tab.texts(css(".banner :is(p, h2)"))
        == ["Joint champions", "Ann and Di", "+5.00 points a game, over 1 game"]
      expect tab.texts(css(".place")) == ["1", "1", "3", "3"]
    }
  })
}

test "nobody is champion short of the minimum, and lowering it shows with no reload"
    with test_tabs {
  play(() => {
    club = finished_after_one_game(2)
    tab = club.open("Bo", "/standings")
    expect tab.texts(css(".banner :is(p, h2)"))
      == ["Finished", "Nobody has qualified", "It takes 2 confirmed games."]

    olga = club.open("olga", "/setup")
    olga.click("Reopen mixer")
    olga.type("Games needed to qualify for the title", "1")
    olga.click("Save")
    wait_for(tab, "Ann and Di")
    expect tab.texts(css(".banner :is(.eyebrow, h2)")) == ["Leading for the title", "Ann and Di"]
  })
}

test "an unconfirmed loss holds up the finish, even from an earlier round" with test_tabs {
  play(() => {
    club = after_anns_loss()
    _ = club.draw()
    tables = [club.open("di", "/standings"), club.person("di").open_tab("/board/{club.id}")]
    for tab in tables {
      expect tab.texts(css("td:has(.owes) a")) == ["ann", "bo"]
      expect tab.texts(css(".owes")) == ["1 score to confirm", "1 score to confirm"]
    }

    expect club.reopen(club.anns_loss()) fails e and e.message == "That game is already open."
    expect club.set_finished(true) fails e and e.message.contains("waiting to be confirmed")
    ann = club.open("ann")
    expect ann.is_disabled("Finish mixer")
    expect ann.texts(css(".waiting li"))
      == ["Round 3 · Court 1: cy reported that cy & di won 11–0. ann or bo must confirm."]

    club.confirm("bo", club.anns_loss(), for_ann(0, 11))
    wait(3s)
    expect tables.all(tab => tab.count(css(".owes")) == 0)
    ann.click("Finish mixer")
    expect ann.has_text(css("dialog"), "1 game has no confirmed score, and won't count.")
    ann.click("Finish")
    expect ann.is_visible("Champion") and ann.texts(css(".banner h2")) == ["di"]
  })
}

test "if a report and the finish come at once, just one of them is taken" {
  play(() => {
    club = after_anns_loss()
    club.confirm("ann", club.anns_loss(), for_ann(0, 11))
    club.reopen(club.anns_loss())
    rivals = [
      club.person("bo").new_call(Server.scores.report(club.anns_loss().id, none, score(11, 9))),
      club.person("ann").new_call(Server.mixers.set_finished(club.id, true)),
    ]
    simulate(only: [], () => {
      is_taken = tasks.map_index(2, i => rivals[i].send().status() == 200)
      expect is_taken[0] != is_taken[1]
      expect club.person("ann").send(Server.mixers.one(club.id)).is_finished == is_taken[1]
    })
  })
}
