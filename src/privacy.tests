// This plays a scene twice, changing only what's in a mixer, and fails if an outsider is sent
// anything different. Unlike the proof, it finds each export by itself, so it covers new ones too.
import calls { Edit, Seen }
import server/scenarios { Reply, TestClient, anonymous, checkpoint }
import server/two_worlds
import ./account { joined, mailed_code, signed_in }
import ./club {
  Club, before_the_game, club_of, five, friday, made_up_request, score, try_guest_calls,
}
import ./courts
import ./draws
import ./guest { Pin }
import ./main { play }
import ./mixers
import ./people
import ./pins
import ./requests
import ./reset
import ./roster
import ./schedule { Status }
import ./scores

with scenarios

// Changes each kind of thing that an invitation doesn't show.
fn play_on(club: Club, first: GameId) -> Reply {
  club.person("bo").send(Server.scores.confirm(first, Seen.of(score(11, 7))))
  club.organizer.send(Server.courts.add(club.id, "Hidden Hollow"))
  club.organizer.send(Server.scores.call_off(club.draw().games[0].id, Seen.of(Status.in_play)))
  club.mark("cy", :resting)
  club.organizer.send(Server.pins.set_pin(club.id, club.player("Gus").id, "5555"))
  club.add_guest("Hal", "7391")
  club.ask("ann", "Hal")
  club.organizer.post_call(club.removal_of("di"))
}

// These are writes whose arguments the test can't make up. The code is the one that's been
// replaced.
fn pry(outsider: TestClient, club: Club, first: GameId) {
  settled = Status.confirmed(score(11, 7), "ann", "bo")
  _ = outsider.post_call(Server.roster.join(club.code, :present))
  _ = outsider.post_call(Server.mixers.update(club.id, Edit.of(friday(), friday())))
  _ = outsider.post_call(Server.draws.draw(club.id, 2))
  _ = outsider.post_call(Server.requests.withdraw(club.id, Seen.of(made_up_request())))
  _ = outsider.post_call(Server.scores.confirm(first, Seen.of(score(11, 7))))
  _ = outsider.post_call(Server.scores.reopen(first, Seen.of(settled)))
  _ = outsider.post_call(Server.scores.cancel_correction(first, Seen.of(settled)))
  _ = outsider.post_call(Server.account.rename(Edit.of("mal", "di")))
}

// Choosing a password takes a link that was really mailed.
fn accept_invitation(outsider: TestClient, name: Str) {
  (admin, since) = (signed_in("admin"), checkpoint())
  admin.send(Server.people.invite(name, "{name}@example.com", :member))
  outsider.send(Server.reset.set_password(mailed_code(name, since), "a-password"))
}

// After the scene, the outsiders are handed all that Olga has seen, even the new code. That's meant
// to show them the details and let them join, so those two are left out.
test "a stranger, a removed player and the admin can't tell what happens in a mixer" {
  set_time_limit(10m)
  two_worlds.run(
    play,
    worlds => {
      club = club_of(five)
      first = club.draw().games[0].id
      club.person("ann").send(Server.scores.report(first, none, score(11, 7)))
      club.remove("ed")
      club.organizer.send(Server.mixers.replace_code(club.id))
      club.add_guest("Gus", "0042")
      gus = club.player("Gus").id
      outsiders = [joined("mal"), club.person("ed"), signed_in("admin"), anonymous()]
      _ = worlds.secretly(owner: club.organizer, outsiders: outsiders, () => play_on(club, first))

      for i, outsider in outsiders {
        pry(outsider, club, first)
        try_guest_calls(outsider, first, gus, "5555")
        accept_invitation(outsider, "guest{i}")
      }
    },
    except: ["POST /_calls/roster/join"],
  )
}

// The test wants an owner who can tell the worlds apart. No PIN would show them, so an account
// that's in no mixer changes its name too.
fn choose_pin(club: Club, diary: TestClient, pin: Pin, note: Str) -> Reply {
  club.organizer.send(Server.pins.set_pin(club.id, club.player("Hal").id, pin))
  diary.post_call(Server.account.rename(Edit.of("diary", note)))
}

// After the scene the outsiders are handed the PIN, which is meant to work for scoring. So those
// two calls are made here instead: with the right PIN from across the net, and a wrong one from Bo.
test "nobody can tell which PIN a guest has chosen, not even the organizer" {
  set_time_limit(10m)
  two_worlds.run(
    play,
    worlds => {
      club = before_the_game()
      (game, hal) = (club.latest_game().id, club.player("Hal").id)
      diary = joined("diary")
      _ = worlds.secretly_either(
        owner: diary,
        outsiders: [club.organizer, club.person("Ann"), club.person("Bo")],
        () => choose_pin(club, diary, "2468", "even"),
        () => choose_pin(club, diary, "1357", "odd"),
      )

      try_guest_calls(club.person("Ann"), game, hal, "2468")
      try_guest_calls(club.person("Bo"), game, hal, "0000")
      for name in ["olga", "Ann", "Bo"] {
        _ = club.person(name).post_call(Server.scores.report(game, none, score(11, 5)))
        pry(club.person(name), club, game)
        accept_invitation(club.person(name), "guest-{name.lower_ascii()}")
      }
    },
    except: ["POST /_calls/guest_scores/report", "POST /_calls/guest_scores/confirm"],
  )
}
