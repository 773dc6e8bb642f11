// Reopening a game, correcting its score and calling it off. Ann organizes and plays, and none of
// these makes her loss vanish.
import calls { Seen }
import tasks
import test_tabs { BrowserTab, css }
import server/scenarios
import ./club { after_anns_loss, for_ann, four, score, wait_for }
import ./main { play }
import ./schedule { Status }
import ./scores

with scenarios

fn choose(tab: BrowserTab, option: Str, answer: Str) {
  for label in ["Options for Court 1 in round 3", option, answer] { tab.click(label) }
}

const with_the_loss: List<Text> = ["di 13/3", "cy 9/3", "ann -1/3", "bo -21/3"]

test "a reopened loss goes on counting, even once the mixer is finished" {
  play(() => {
    club = after_anns_loss()
    club.confirm("ann", club.anns_loss(), for_ann(0, 11))
    expect club.averages() == with_the_loss
    club.reopen(club.anns_loss())
    expect club.averages() == with_the_loss
    expect club.call_off(club.anns_loss()) fails e and e.message.contains("can't be called off")
    expect club.take_back(club.anns_loss().id.round_id) fails e
      and e.message.contains("can't be taken back")
    club.set_finished(true)
    expect club.averages() == with_the_loss and club.title_holders() == ["di"]
  })
}

test "a correction counts once an opponent confirms it, and shows what it replaced" with test_tabs {
  set_time_limit(2m)
  play(() => {
    club = after_anns_loss()
    club.confirm("ann", club.anns_loss(), for_ann(0, 11))
    ann = club.open("ann")
    choose(ann, "Reopen this game", "Reopen it")
    expect club.open("di").is_visible("Correct the score")
    ann.type("ann & bo", "9")
    ann.type("cy & di", "11")
    ann.click("Report score")
    expect club.confirm("bo", club.anns_loss(), for_ann(9, 11)) fails e
      and e.message.contains("one of your opponents")
    expect club.reopen(club.anns_loss()) fails e and e.message == "That game is already open."
    expect club.set_finished(true) fails e and e.message.contains("waiting to be confirmed")
    expect ann.texts(css(".waiting li")) == [
      "Round 3 · Court 1 (correction): ann reported that cy & di won 11–9. cy or di must confirm.",
    ]
    expect club.averages() == with_the_loss and club.title_holders() == ["di"]

    (cy, board) = (club.open("cy"), club.person("di").open_tab("/board/{club.id}"))
    for tab in [copy cy, copy board] {
      expect tab.is_visible("Open for correction") and tab.texts(css(".points")) == ["11", "0"]
      expect tab.is_visible("This score counts until a correction is confirmed.")
    }

    expect board.is_visible("Unconfirmed: ann reported that cy & di won 11–9.")
    wait_for(cy, "ann reported that you won 11–9.")
    cy.click("Confirm score")
    expect club.averages() == ["ann 8/3", "di 4/3", "cy 0/3", "bo -12/3"]
    expect club.title_holders() == ["ann"]
    for name in four {
      tab = club.open(name)
      expect tab.texts(css(".points")) == ["11", "9"]
      expect tab.texts(css(".game-note p"))
        == ["Reported by ann, confirmed by cy", "Corrected from 0–11, a loss for ann & bo"]
    }
  })
}

test "a game shows only the score that it last replaced, and only if that differs" {
  play(() => {
    club = after_anns_loss()
    club.confirm("ann", club.anns_loss(), for_ann(0, 11))
    for (points, replaced) in [(0, none), (9, some(0)), (5, some(9)), (5, none)] {
      club.reopen(club.anns_loss())
      for name in ["ann", "di"] { club.report(name, club.anns_loss(), for_ann(points, 11)) }
      expect club.anns_loss().status == :confirmed(score(11, points), "ann", "di")
      expect club.anns_loss().corrected_from == replaced.map(ours => score(11, ours))
    }
  })
}

test "cancelling a correction drops its report, and leaves the game as it was" with test_tabs {
  play(() => {
    club = after_anns_loss()
    club.confirm("ann", club.anns_loss(), for_ann(0, 11))
    club.reopen(club.anns_loss())
    club.report("ann", club.anns_loss(), for_ann(9, 11))
    cancelling =
      Server.scores.cancel_correction(club.anns_loss().id, Seen.of(club.anns_loss().status))
    expect club.person("cy").send(cancelling) fails e and e.kind is :forbidden
    choose(club.open("ann"), "Cancel the correction", "Cancel it")
    expect club.anns_loss().status == :confirmed(score(11, 0), "cy", "ann")
    expect club.anns_loss().corrected_from is none
    expect club.confirm("cy", club.anns_loss(), for_ann(9, 11)) fails e
      and e.message.contains("already confirmed")
    club.set_finished(true)
    expect club.averages() == with_the_loss
  })
}

test "if a correction is confirmed and cancelled at once, just one of those is taken" {
  play(() => {
    club = after_anns_loss()
    club.confirm("ann", club.anns_loss(), for_ann(0, 11))
    club.reopen(club.anns_loss())
    club.report("ann", club.anns_loss(), for_ann(9, 11))
    game = club.anns_loss()
    rivals = [
      club.person("cy").new_call(Server.scores.confirm(game.id, Seen.of(score(11, 9)))),
      club.person("ann").new_call(Server.scores.cancel_correction(game.id, Seen.of(game.status))),
    ]
    ends: [Status] = [:confirmed(score(11, 9), "ann", "cy"), :confirmed(score(11, 0), "cy", "ann")]
    simulate(only: [], () => {
      is_taken = tasks.map_index(2, i => rivals[i].send().status() == 200)
      expect is_taken[0] != is_taken[1]
      expect club.anns_loss().status == ends[is_taken.find(true) else never]
    })
  })
}

test "a called-off loss stays on show, and its report comes back when it's reopened"
    with test_tabs {
  play(() => {
    club = after_anns_loss()
    for _ in 0..2 { club.call_off(club.anns_loss()) }
    expect club.take_back(club.anns_loss().id.round_id) fails e
      and e.message.contains("can't be taken back")
    expect not club.open("ann").is_visible("Take back round 3")
    club.set_finished(true)
    expect club.title_holders() == ["ann"] and club.averages()[0] == "ann 10/2"
    expect club.open("di", "/rounds")
      .is_visible("Called off after cy reported that cy & di won 11–0.")

    club.set_finished(false)
    choose(club.open("ann"), "Reopen this game", "Reopen it")
    expect club.anns_loss().status == :reported(score(11, 0), "cy")
    club.confirm("bo", club.anns_loss(), for_ann(0, 11))
    expect club.title_holders() == ["di"]
  })
}
