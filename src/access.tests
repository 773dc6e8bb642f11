import calls { Edit, Seen }
import server/access_test { Customer }
import server/scenarios { anonymous }
import server/two_worlds
import ./account { joined, signed_in }
import ./club { Club, club_of, four, friday, score, try_guest_calls }
import ./courts
import ./guest_scores
import ./guests
import ./main { play }
import ./mixer { Details }
import ./mixers
import ./people { invited }
import ./pins
import ./roster
import ./round { GameId }
import ./schedule { Status }
import ./scores

// This fails if a user can see or change what's another's, or use what's only for staff. It finds
// each export by itself. If the app is meant to share something, list that here.
test "each route keeps users apart" with scenarios {
  set_time_limit(5m)
  access_test.run(play, set_up_users, [
    :shared("/_calls/account/join"),
    :shared("/_calls/reset/*"),
    // A mixer's code works for whoever has it.
    :shared_input("/_calls/roster/invitation /_calls/roster/join", "code"),
  ])
}

// The test above lets a `:shared` route send anything. This one plays a scene twice, changing only
// a secret, and fails if any route then sends an outsider something different. Copy it for each
// thing that your app hides, such as a private title or a bid.
test "only staff can tell what a member's email address is" with scenarios {
  set_time_limit(5m)
  two_worlds.run(play, worlds => {
    (admin, (bo, _)) = (signed_in("admin"), invited("bo"))
    _ = worlds.secretly_either(
      owner: admin,
      outsiders: [bo, anonymous()],
      () => admin.post_call(Server.people.invite("Ann", "ann@example.com", :member)),
      () => admin.post_call(Server.people.invite("Ann", "amy@example.com", :member)),
    )

    // The test can't make up arguments for most of these.
    id = bo.send(Server.mixers.host(friday(), 1))
    _ = bo.send(Server.roster.join(bo.send(Server.mixers.one(id)).code, :present))
    _ = bo.send(Server.mixers.update(id, Edit.of(friday(), friday())))
    try_guest_calls(bo, GameId { mixer_id: id, round_id: "", position: 0 }, "", "0042")
  })
}

// List what a lower role may use after `except`, so that a route that's added later is refused too.
const only_for_admins = """
  /_calls/people/* except /_calls/people/list /_calls/people/invite /_calls/people/withdraw
  /_calls/people/set_disabled
  """

const only_for_organizers = """
  /_calls/courts/* /_calls/draws/* /_calls/guests/* /_calls/mixers/* /_calls/scores/*
  /_calls/requests/* /_calls/pins/* /_calls/guest_scores/* /_calls/takeover/*
  except /_calls/mixers/mine /_calls/mixers/one /_calls/mixers/host /_calls/requests/waiting
  /_calls/scores/report /_calls/scores/confirm /_calls/guest_scores/report
  /_calls/guest_scores/confirm /_calls/takeover/take_over
  """

// This is called for each of two users, on one server. If the test can't make an export work, it
// prints a line to add here, and a release waits for that.
fn set_up_users(name: Str) -> Customer {
  (signed_out, admin) = (joined("old-{name}"), signed_in("admin"))
  expect signed_out.post("/_calls/sign_out", "").status() == 204
  ((clerk, _), (leaver, leaver_id)) =
    (invited("clerk-{name}", :staff), invited("left-{name}", :staff))
  club = played_mixer(name)
  (user, player, removed) = (club.person(name), club.person("ann-{name}"), club.person("di-{name}"))
  removal = user.new_call(club.removal_of("di-{name}"))
  Customer {
    people: [user, copy player, club.person("bo-{name}"), club.person("ed-{name}")],
    staff: [copy admin, copy clerk],  // They may see every user's data.
    staff_only: ["/_calls/people/*"],
    refused: [
      (signed_out, "/_calls/account/my_name"),
      (clerk, only_for_admins),
      (player, only_for_organizers),
    ],
    leavers: [
      (leaver, admin.new_call(Server.people.set_disabled(leaver_id, true))),
      (removed, removal),
    ],
  }
}

// Takes a mixer through each kind of change, and leaves a game at each stage.
fn played_mixer(name: Str) -> Club {
  details = Details { ..friday(), title: "{name}'s mixer" }
  var club = club_of([], courts: 1, host: name, details: details)
  (id, organizer) = (copy club.id, club.person(name))
  for first_name in four { club.add("{first_name}-{name}") }
  (ann, bo) = (club.person("ann-{name}"), club.person("bo-{name}"))
  club.mark("ann-{name}", :present)
  organizer.send(Server.courts.set_open(id, "Court 1", true))

  first = club.draw().games[0].id
  ann.send(Server.scores.report(first, none, score(11, 7)))
  bo.send(Server.scores.confirm(first, Seen.of(score(11, 7))))
  organizer.send(Server.scores.reopen(first, Seen.of(club.first_game().status)))
  organizer.send(Server.scores.cancel_correction(first, Seen.of(club.first_game().status)))
  ann.send(Server.scores.report(club.draw().games[0].id, none, score(3, 11)))

  third = club.draw().games[0].id
  organizer.send(Server.scores.call_off(third, Seen.of(Status.in_play)))
  organizer.send(Server.scores.reopen(third, Seen.of(Status.called_off(none))))

  for first_name in ["gus", "hal"] { club.add_guest("{first_name}-{name}", "0042") }
  with_guests = copy club.draw().games[0]
  [gus, hal] = ["gus", "hal"].map(it => club.player("{it}-{name}").id) else never
  organizer.send(Server.pins.set_pin(id, hal, "0042"))
  _ = organizer.send(Server.guest_scores.report(with_guests.id, gus, none, score(11, 6), "0042"))
  _ = organizer.send(
    Server.guest_scores.confirm(with_guests.id, hal, Seen.of(score(11, 6)), "0042")
  )
  club.add("ed-{name}")
  _ = club.take_over("ed-{name}", gus, "0042")
  club.ask("ann-{name}", "bo-{name}")
  club.withdraw()
  club.ask("ann-{name}", "bo-{name}")
  for first_name in ["ida", "jo"] {
    club.add_guest("{first_name}-{name}", "0042")
    club.remove("{first_name}-{name}")
  }

  club.bring_back("ida-{name}", "0042")
  _ = organizer.send(Server.guests.removed(id, "jo-{name}"))
  club.take_back(club.draw().id)
  club
}
