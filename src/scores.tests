import tasks
import server/scenarios
import ./account { joined }
import ./club { club_of, five, four, score }
import ./draws
import ./main { play }
import ./schedule { ShownReport }

with scenarios

test "only an opponent of the reporter can confirm a score" {
  play(() => {
    club = club_of(five)
    id = club.draw().games[0].id
    confirming = Server.scores.confirm(id, Seen.of(score(11, 7)))
    expect club.person("bo").send(confirming) fails e
      and e.message == "There's no score to confirm yet."
    club.person("ann").send(Server.scores.report(id, none, score(11, 7)))

    for name in ["ann", "di"] {
      expect club.person(name).send(confirming) fails e
        and e.message.contains("one of your opponents")
    }

    for name in ["ed", "olga"] {
      for call in [copy confirming, Server.scores.report(id, score(11, 7), score(11, 7))] {
        expect club.person(name).send(call) fails e
          and e.message.contains("Only this game's players")
      }
    }

    expect joined("mal").send(confirming) fails e and e.kind is :not_found
    club.person("cy").send(confirming)
    expect club.first_game().status == :confirmed(score(11, 7), "ann", "cy")
    expect club.person("bo").send(Server.scores.report(id, score(11, 7), score(7, 11))) fails e
      and e.message.contains("already confirmed")
  })
}

test "the same score from a partner confirms nothing, and from an opponent it does" {
  play(() => {
    club = club_of(four)
    reporting = Server.scores.report(club.draw().games[0].id, none, score(4, 11))
    for name in ["ann", "di"] { club.person(name).send(reporting) }
    expect club.first_game().status == :reported(score(4, 11), "di")
    club.person("bo").send(reporting)
    expect club.first_game().status == :confirmed(score(4, 11), "di", "bo")
  })
}

test "a disputed score goes back to the first side, who can't confirm it unseen" {
  play(() => {
    club = club_of(four)
    id = club.draw().games[0].id
    club.person("ann").send(Server.scores.report(id, none, score(11, 7)))
    club.person("bo").send(Server.scores.report(id, score(11, 7), score(11, 9)))
    expect club.person("cy").send(Server.scores.confirm(id, Seen.of(score(11, 9)))) fails e
      and e.message.contains("one of your opponents")
    expect club.person("di").send(Server.scores.confirm(id, Seen.of(score(11, 7)))) fails e
      and e.message.contains("has changed since you saw it")
    club.person("ann").send(Server.scores.confirm(id, Seen.of(score(11, 9))))
    expect club.first_game().status == :confirmed(score(11, 9), "bo", "ann")
  })
}

test "of four different scores that are reported at once, one stands" {
  play(() => {
    club = club_of(four)
    id = club.draw().games[0].id
    simulate(only: [], () => {
      replies = tasks.map_index(
        4,
        i => club.person(four[i]).post_call(Server.scores.report(id, none, score(11, i))),
      )
      expect replies.count(reply => reply.contains("just reported a different score")) == 3
      first = replies.find_where(reply => reply.status() == 200) else never
      expect club.first_game().status == :reported(score(11, first), four[first])
    })
  })
}

test "a confirmation is saved once, even if the server crashes or its disk fails" {
  play(() => {
    club = club_of(four)
    id = club.draw().games[0].id
    club.person("ann").send(Server.scores.report(id, none, score(11, 7)))
    same_call = club.person("bo").with_header("idempotency-key", "confirmation")
    _ = simulate(() => same_call.post_call(Server.scores.confirm(id, Seen.of(score(11, 7)))))
    same_call.send(Server.scores.confirm(id, Seen.of(score(11, 7))))
    expect club.first_game().status == :confirmed(score(11, 7), "ann", "bo")
  })
}

test "a late score doesn't land on a new draw, and a round with a score isn't taken back" {
  play(() => {
    club = club_of(four)
    old_id = club.draw().games[0].id
    club.take_back(old_id.round_id)
    id = club.draw().games[0].id
    for wrong_id in [old_id, GameId { ..id, position: 1 }, GameId { ..id, position: -1 }] {
      expect club.person("ann").send(Server.scores.report(wrong_id, none, score(11, 7))) fails e
        and e.message.contains("isn't on the schedule")
    }

    club.person("ann").send(Server.scores.report(id, none, score(11, 7)))
    expect club.take_back(id.round_id) fails e
      and e.message == "That round already has a score, so it can't be taken back."
  })
}

test "a game that's called off takes no score, and costs its players no turn" {
  play(() => {
    club = club_of(["ann", "bo", "cy", "di", "ed", "flo", "gus", "hal"], courts: 1)
    (_, second) = (club.draw(), club.draw())
    id = second.games[0].id
    calling_off = Server.scores.call_off(id, Seen.of(Status.in_play))
    expect club.person("ed").send(calling_off) fails e and e.kind is :forbidden
    club.organizer.send(calling_off)
    expect club.person("ed").send(Server.scores.report(id, none, score(11, 0))) fails e
      and e.message == "The organizer has called that game off."
    expect club.draw().bench.map(it => it.name) == ["ann", "bo", "cy", "di"]
  })
}

test "calling off is final from the next draw, even if that's taken back" {
  play(() => {
    club = club_of(["ann", "bo", "cy", "di", "ed", "flo", "gus", "hal"], courts: 1)
    (id, second) = (club.draw().games[0].id, club.draw())
    calling_off = Server.scores.call_off(id, Seen.of(Status.in_play))
    club.organizer.send(calling_off)
    seen = Seen.of(club.first_game().status)
    reopening = Server.scores.reopen(id, seen)
    club.organizer.send(reopening)
    club.organizer.send(calling_off)

    third = club.draw()
    expect club.organizer.send(reopening) fails e
      and e.message.contains("There's been a draw since")
    for call in [
      Server.draws.take_back(club.id, third.id),
      Server.draws.take_back(club.id, second.id),
      Server.scores.call_off(id, seen),
    ] {
      club.organizer.send(call)
      expect club.organizer.send(reopening) fails e
        and e.message.contains("There's been a draw since")
      expect club.first_game().is_off_for_good
    }
  })
}

test "the organizer reopens a wrong score, but not from a screen that's behind" {
  play(() => {
    club = club_of(four)
    id = club.draw().games[0].id
    for name in ["ann", "bo"] {
      club.person(name).send(Server.scores.report(id, none, score(1, 7)))
    }

    (stale, current) = (Seen.of(Status.in_play), Seen.of(club.first_game().status))
    for call in [Server.scores.call_off(id, stale), Server.scores.reopen(id, stale)] {
      expect club.organizer.send(call) fails e and e.code == "changed_elsewhere"
    }

    expect club.organizer.send(Server.scores.call_off(id, current)) fails e
      and e.message.contains("can't be called off")
    expect club.person("ann").send(Server.scores.reopen(id, current)) fails e
      and e.kind is :forbidden
    club.organizer.send(Server.scores.reopen(id, current))
    club.person("ann").send(Server.scores.report(id, none, score(11, 7)))
    expect club.first_game().status
      == :correcting(score(1, 7), "ann", "bo", ShownReport { score: score(11, 7), reporter: "ann" })
  })
}
