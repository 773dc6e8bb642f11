// An organizer who plays has lost a game, and tries each way of making it vanish.
import calls { Seen }
import tasks
import test_tabs { BrowserTab, css }
import server/scenarios { wait }
import ./club { Club, club_of, four, score, wait_for }
import ./main { play }
import ./mixers
import ./schedule { ShownGame, Status }
import ./scores

with scenarios

// Ann organizes. She wins 11–5 with Di and 11–7 with Cy, and then she and Bo lose 0–11, which
// Cy reports. The title takes two games.
fn after_anns_loss() -> Club {
  club = club_of(four, courts: 1, host: "ann")
  club.play_round(["ann", "di"], 11, 5)
  club.play_round(["ann", "cy"], 11, 7)
  expect club.draw().games[0].away.map(it => it.name) == ["ann", "bo"]
  report(club, "cy", 0, 11)
  club
}

fn the_loss(club: Club) -> ShownGame { copy club.rounds()[2].games[0] }

// A score is given as Ann would say it, with her side's points first.
fn report(club: Club, name: Str, ours: Int, theirs: Int) {
  club.person(name).send(Server.scores.report(the_loss(club).id, none, score(theirs, ours)))
}

fn confirm(club: Club, name: Str, ours: Int, theirs: Int) {
  club.person(name).send(Server.scores.confirm(the_loss(club).id, Seen.of(score(theirs, ours))))
}

fn reopen(club: Club) {
  club.person("ann").send(Server.scores.reopen(the_loss(club).id, Seen.of(the_loss(club).status)))
}

fn call_off(club: Club) {
  club.person("ann").send(Server.scores.call_off(the_loss(club).id, Seen.of(the_loss(club).status)))
}

fn choose(tab: BrowserTab, option: Str, answer: Str) {
  for label in ["Options for Court 1 in round 3", option, answer] { tab.click(label) }
}

const with_the_loss: List<Text> = ["di 13/3", "cy 9/3", "ann -1/3", "bo -21/3"]

test "a reopened loss goes on counting, even once the mixer is finished" {
  play(() => {
    club = after_anns_loss()
    confirm(club, "ann", 0, 11)
    expect club.averages() == with_the_loss
    reopen(club)
    expect club.averages() == with_the_loss
    expect call_off(club) fails e and e.message.contains("can't be called off")
    expect club.take_back(the_loss(club).id.round_id) fails e
      and e.message.contains("can't be taken back")
    club.set_finished(true)
    expect club.averages() == with_the_loss and club.title_holders() == ["di"]
  })
}

test "a correction counts once an opponent confirms it, and shows what it replaced" with test_tabs {
  set_time_limit(2m)
  play(() => {
    club = after_anns_loss()
    confirm(club, "ann", 0, 11)
    ann = club.open("ann")
    choose(ann, "Reopen this game", "Reopen it")
    expect club.open("di").is_visible("Correct the score")
    ann.type("ann & bo", "9")
    ann.type("cy & di", "11")
    ann.click("Report score")
    expect confirm(club, "bo", 9, 11) fails e and e.message.contains("one of your opponents")
    expect reopen(club) fails e and e.message == "That game is already open."
    expect club.set_finished(true) fails e and e.message.contains("waiting to be confirmed")
    expect ann.texts(css(".waiting li")) == [
      "Round 3 · Court 1 (correction): ann reported that cy & di won 11–9. cy or di must confirm.",
    ]
    expect club.averages() == with_the_loss and club.title_holders() == ["di"]

    (cy, board) = (club.open("cy"), club.person("di").open_tab("/board/{club.id}"))
    for tab in [copy cy, copy board] {
      expect tab.is_visible("Open for correction") and tab.texts(css(".points")) == ["11", "0"]
      expect tab.is_visible("This score counts until a correction is confirmed.")
    }

    expect board.is_visible("Unconfirmed: ann reported that cy & di won 11–9.")
    wait_for(cy, "ann reported that you won 11–9.")
    cy.click("Confirm score")
    expect club.averages() == ["ann 8/3", "di 4/3", "cy 0/3", "bo -12/3"]
    expect club.title_holders() == ["ann"]
    for name in four {
      tab = club.open(name)
      expect tab.texts(css(".points")) == ["11", "9"]
      expect tab.texts(css(".game-note p"))
        == ["Reported by ann, confirmed by cy", "Corrected from 0–11, a loss for ann & bo"]
    }
  })
}

test "a game shows only the score that it last replaced, and only if that differs" {
  play(() => {
    club = after_anns_loss()
    confirm(club, "ann", 0, 11)
    for (points, replaced) in [(0, none), (9, some(0)), (5, some(9)), (5, none)] {
      reopen(club)
      for name in ["ann", "di"] { report(club, name, points, 11) }
      expect the_loss(club).status == :confirmed(score(11, points), "ann", "di")
      expect the_loss(club).corrected_from == replaced.map(ours => score(11, ours))
    }
  })
}

test "cancelling a correction drops its report, and leaves the game as it was" with test_tabs {
  play(() => {
    club = after_anns_loss()
    confirm(club, "ann", 0, 11)
    reopen(club)
    report(club, "ann", 9, 11)
    cancelling = Server.scores.cancel_correction(the_loss(club).id, Seen.of(the_loss(club).status))
    expect club.person("cy").send(cancelling) fails e and e.kind is :forbidden
    choose(club.open("ann"), "Cancel the correction", "Cancel it")
    expect the_loss(club).status == :confirmed(score(11, 0), "cy", "ann")
    expect the_loss(club).corrected_from is none
    expect confirm(club, "cy", 9, 11) fails e and e.message.contains("already confirmed")
    club.set_finished(true)
    expect club.averages() == with_the_loss
  })
}

test "if a correction is confirmed and cancelled at once, just one of those is taken" {
  play(() => {
    club = after_anns_loss()
    confirm(club, "ann", 0, 11)
    reopen(club)
    report(club, "ann", 9, 11)
    game = the_loss(club)
    rivals = [
      club.person("cy").new_call(Server.scores.confirm(game.id, Seen.of(score(11, 9)))),
      club.person("ann").new_call(Server.scores.cancel_correction(game.id, Seen.of(game.status))),
    ]
    ends: [Status] = [:confirmed(score(11, 9), "ann", "cy"), :confirmed(score(11, 0), "cy", "ann")]
    simulate(only: [], () => {
      is_taken = tasks.map_index(2, i => rivals[i].send().status() == 200)
      expect is_taken[0] != is_taken[1]
      expect the_loss(club).status == ends[is_taken.find(true) else never]
    })
  })
}

test "an unconfirmed loss holds up the finish, even from an earlier round" with test_tabs {
  play(() => {
    club = after_anns_loss()
    _ = club.draw()
    tables = [club.open("di", "/standings"), club.person("di").open_tab("/board/{club.id}")]
    for tab in tables {
      expect tab.texts(css("td:has(.owes) a")) == ["ann", "bo"]
      expect tab.texts(css(".owes")) == ["1 score to confirm", "1 score to confirm"]
    }

    expect reopen(club) fails e and e.message == "That game is already open."
    expect club.set_finished(true) fails e and e.message.contains("waiting to be confirmed")
    ann = club.open("ann")
    expect ann.is_disabled("Finish mixer")
    expect ann.texts(css(".waiting li"))
      == ["Round 3 · Court 1: cy reported that cy & di won 11–0. ann or bo must confirm."]

    confirm(club, "bo", 0, 11)
    wait(3s)
    expect tables.all(tab => tab.count(css(".owes")) == 0)
    ann.click("Finish mixer")
    expect ann.has_text(css("dialog"), "1 game has no confirmed score, and won't count.")
    ann.click("Finish")
    expect ann.is_visible("Champion") and ann.texts(css(".banner h2")) == ["di"]
  })
}

test "if a report and the finish come at once, just one of them is taken" {
  play(() => {
    club = after_anns_loss()
    confirm(club, "ann", 0, 11)
    reopen(club)
    rivals = [
      club.person("bo").new_call(Server.scores.report(the_loss(club).id, none, score(11, 9))),
      club.person("ann").new_call(Server.mixers.set_finished(club.id, true)),
    ]
    simulate(only: [], () => {
      is_taken = tasks.map_index(2, i => rivals[i].send().status() == 200)
      expect is_taken[0] != is_taken[1]
      expect club.person("ann").send(Server.mixers.one(club.id)).is_finished == is_taken[1]
    })
  })
}

test "a called-off loss stays on show, and its report comes back when it's reopened"
    with test_tabs {
  play(() => {
    club = after_anns_loss()
    for _ in 0..2 { call_off(club) }
    expect club.take_back(the_loss(club).id.round_id) fails e
      and e.message.contains("can't be taken back")
    expect not club.open("ann").is_visible("Take back round 3")
    club.set_finished(true)
    expect club.title_holders() == ["ann"] and club.averages()[0] == "ann 10/2"
    expect club.open("di", "/rounds")
      .is_visible("Called off after cy reported that cy & di won 11–0.")

    club.set_finished(false)
    choose(club.open("ann"), "Reopen this game", "Reopen it")
    expect the_loss(club).status == :reported(score(11, 0), "cy")
    confirm(club, "bo", 0, 11)
    expect club.title_holders() == ["di"]
  })
}
