// The big screen.
import calls
import test_tabs { BoundingBox, BrowserTab, css }
import server/scenarios { wait }
import ./club { Club, club_of, five, score, wait_for }
import ./guest_scores
import ./main { play }
import ./schedule { ShownGame, ShownRound }
import ./scores

with scenarios, test_tabs

test "the big screen follows the play, and offers no form even to a player" {
  play(() => {
    club = club_of(five)
    tab = club.open("ann")
    tab.click("Big screen")
    expect tab.is_visible("Join with {club.code}")
    id = club.draw().games[0].id
    wait_for(tab, "Friday Dinks · Round 1")
    expect tab.texts(css(".seat")) == ["ann", "di", "bo", "cy"]
      and tab.is_visible("Sitting out: ed")
    expect not tab.is_visible("Report score")

    for name in ["di", "cy"] {
      club.person(name).send(Server.scores.report(id, none, score(5, 11)))
    }

    wait_for(tab, "+6.00")
    expect tab.texts(css("tbody a")) == ["bo", "cy", "ann", "di", "ed"]
  })
}

// ## On a TV of 1920 by 1080 that nobody touches

// Each has ten letters, and wide ones.
fn name_for(number: Int) -> Text {
  "Mohammed{Char(u8(97 + number / 26))}{Char(u8(97 + number % 26))}"
}

fn drawn_club(players: Int, courts: Int) -> Club {
  club = club_of([], courts: courts)
  for number in 0..players { club.add_guest(name_for(number), "0042") }
  _ = club.draw()
  club
}

fn open_tv(club: Club) -> BrowserTab {
  tv = club.organizer.open_tab("/board/{club.id}")
  tv.resize(1920, 1080)
  tv
}

fn is_inside(inner: BoundingBox, outer: BoundingBox) -> Bool {
  inner.x >= outer.x
    and inner.y >= outer.y
    and inner.x + inner.width <= outer.x + outer.width
    and inner.y + inner.height <= outer.y + outer.height
}

fn expect_nothing_cut_off(tv: BrowserTab) {
  screen = BoundingBox { x: 0.0, y: 0.0, width: 1920.0, height: 1080.0 }
  expect tv.bounding_boxes(css("body, .game, .bench, tr, .caption"))
    .all(it => is_inside(it, screen))
  for part in ["html", ".seat", "tbody a", "td"] { expect not tv.overflows_horizontally(css(part)) }
  (cards, boxes) = (tv.bounding_boxes(css(".game")), tv.bounding_boxes(css(".box")))
  for i, seat in tv.bounding_boxes(css(".seat")) {
    expect is_inside(seat, boxes[i]) and is_inside(seat, cards[i / 4])
  }
}

fn expect_all_at_once(tv: BrowserTab, drawn: ShownRound) {
  seated = drawn.games.flat_map(game => game.home + game.away)
  expect tv.texts(css(".seat")) == seated.map(it => it.name)
  expect drawn.bench.size == 32 - seated.size
  expect drawn.bench.all(it => tv.has_text(css(".bench"), it.name))
  expect tv.texts(css("tbody a")).sorted() == List.filled_by(32, name_for)
  expect_nothing_cut_off(tv)

  // Each name is one line, which is 1.15 times as high as its type.
  for seat in tv.bounding_boxes(css(".seat")) {
    expect seat.height >= 28.0 * 1.15 and seat.width > 4.0 * seat.height
  }
}

fn report(club: Club, game: ShownGame, guest_id: Str, points: Int) {
  expect club.organizer.send(
    Server.guest_scores.report(game.id, guest_id, none, score(11, points), "0042")
  ) is none
}

// This gives a game's card, and its players' lines, all the notes that they can have.
fn correct_twice(club: Club, game: ShownGame) {
  for points in [6, 9] {
    for team in [game.home[..], game.away[..]] { report(club, game, team[0].id, points) }
    club.reopen(club.rounds()[0].games[game.id.position])
  }

  report(club, game, game.away[0].id, 4)
}

test "32 players on up to 6 courts all show at once, in large type" {
  set_time_limit(3m)
  courts = each(6, 4, 2, 1)
  play(() => {
    club = drawn_club(32, courts)
    (tv, drawn) = (open_tv(club), copy club.rounds()[0])
    expect_all_at_once(tv, drawn)
    for game in drawn.games { correct_twice(club, game) }
    wait(12s)
    expect tv.count(css(".owes")) == 2 * courts and tv.count(css(".game button")) == 0
    expect_all_at_once(tv, drawn)
  })
}

test "with 120 players, every court, bench and line comes into view within a minute" {
  set_time_limit(3m)
  courts = each(24, 6, 1)
  play(() => {
    club = drawn_club(120, courts)
    tv = open_tv(club)
    var on_court = Set<Text>(), in_table = Set<Text>(), benches = ""
    for _ in 0..6 {
      expect_nothing_cut_off(tv)
      for name in tv.texts(css(".seat")) { _ = on_court.add(name) }
      for name in tv.texts(css("tbody a")) { _ = in_table.add(name) }
      benches += tv.texts(css(".bench")).join("")
      wait(10s)
    }

    expect on_court.size == 4 * courts and in_table.size == 120
    expect List.filled_by(120, name_for).all(name => on_court.has(name) != benches.contains(name))
  })
}
