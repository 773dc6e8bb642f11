// The rounds as a mixer's people see them.
import server/backend { User }
import ./access { Viewer }
import ./account
import ./history { SavedRound }
import ./round { Game, GameId }
import ./scoring { Outcome, Part, Report, Score }
import ./state { State }

pub data Person { key id: Text, name: Text, is_me: Bool }

pub data ShownReport { score: Score, reporter: Text }

// A game's outcome, with names in place of ids.
pub type Status =
  | in_play
  | reported(score: Score, reporter: Text)
  | confirmed(score: Score, reporter: Text, confirmer: Text)
  | correcting(score: Score, reporter: Text, confirmer: Text, report: ShownReport?)
  | called_off(report: ShownReport?)

// Whose accounts guests used for the score that counts, and for a report that doesn't yet.
pub data Phones { reporter: Text? = none, confirmer: Text? = none, unconfirmed: Text? = none }

// A guest who has something to do about a game's score.
pub data GuestSeat { key id: Text, name: Text, part: Part, is_my_opponent: Bool }

pub data ShownGame {
  key id: GameId,
  round: Int,
  court: Text,
  home: List<Person>,
  away: List<Person>,
  status: Status,
  phones: Phones,
  corrected_from: Score?,
  is_off_for_good: Bool,
  confirmers: List<Person>,  // This is empty unless a report is waiting.
  is_mine: Bool,
  my_part: Part,
  guests: List<GuestSeat>,
}

pub data ShownRound { key id: Text, number: Int, games: List<ShownGame>, bench: List<Person> }

export query rounds(user: User, db: State, mixer_id: Text) -> List<ShownRound> {
  viewer = access.viewer(db, user, mixer_id)
  access.rounds(db, viewer).map(saved => shown_round(db, viewer, saved))
}

// `unsettled` has the earlier rounds' games that still need a report or a confirmation.
pub data Current {
  latest: ShownRound? = none,
  unsettled: List<ShownGame> = [],
  may_take_back: Bool = false,
}

export query current(user: User, db: State, mixer_id: Text) -> Current {
  viewer = access.viewer(db, user, mixer_id)
  var earlier = access.rounds(db, viewer), unsettled = List<ShownGame>()
  latest = earlier.pop() else return Current {}
  for saved in earlier {
    for position, outcome in saved.outcomes {
      if outcome.is_open() { unsettled.push(shown_game(db, viewer, saved, position)) }
    }
  }

  may_take_back = viewer.is_organizer() and not latest.has_score()
  Current { latest: shown_round(db, viewer, latest), unsettled, may_take_back }
}

pub fn person(db: State, viewer: Viewer, id: Str) -> Person {
  Person { id, name: db.player_name(viewer.mixer_id, id), is_me: id == viewer.player_id }
}

fn shown_round(db: State, viewer: Viewer, saved: SavedRound) -> ShownRound {
  ShownRound {
    id: saved.id,
    number: saved.number,
    games: List.filled_by(saved.drawn.games.size, i => shown_game(db, viewer, saved, i)),
    bench: saved.drawn.bench.map(id => person(db, viewer, id)),
  }
}

fn shown_game(db: State, viewer: Viewer, saved: SavedRound, position: Int) -> ShownGame {
  (game, outcome) = (saved.drawn.games[position], saved.outcomes[position])
  ShownGame {
    id: GameId { mixer_id: viewer.mixer_id, round_id: saved.id, position },
    round: saved.number,
    court: game.court,
    home: game.home.players().map(id => person(db, viewer, id)),
    away: game.away.players().map(id => person(db, viewer, id)),
    status: status(db, viewer.mixer_id, outcome),
    phones: phones(db, outcome),
    corrected_from: corrected_from(outcome),
    is_off_for_good: outcome.is_called_off()
      and outcome.is_off_for_good(saved.number, access.draws_made(db, viewer)),
    confirmers: scoring.confirmers(game, outcome).map(id => person(db, viewer, id)),
    is_mine: game.has(viewer.player_id),
    my_part: if viewer.mixer.is_finished {
      :nothing
    } else {
      scoring.part_of(game, outcome, viewer.player_id)
    },
    guests: guest_seats(db, viewer, game, outcome),
  }
}

fn guest_seats(db: State, viewer: Viewer, game: Game, outcome: Outcome) -> List<GuestSeat> {
  if viewer.mixer.is_finished or not outcome.is_open() { return [] }
  game.players().filter_map(id => {
    :current(found) = db.guest_status(viewer.mixer_id, id) else return none
    some(GuestSeat {
      id,
      name: found.name,
      part: scoring.part_of(game, outcome, id),
      is_my_opponent: viewer.faces(game, id),
    })
  })
}

pub fn status(db: State, mixer_id: Str, outcome: Outcome) -> Status {
  match outcome {
    :in_play => :in_play
    :reported(waiting) => :reported(waiting.score, db.player_name(mixer_id, waiting.reporter))
    :confirmed(agreed) | :correcting(agreed, _) => {
      reporter = db.player_name(mixer_id, agreed.report.reporter)
      confirmer = db.player_name(mixer_id, agreed.confirmer)
      if outcome is :correcting(_, report) {
        :correcting(agreed.report.score, reporter, confirmer, shown_report(db, mixer_id, report))
      } else {
        :confirmed(agreed.report.score, reporter, confirmer)
      }
    }
    :called_off(_, kept) => :called_off(shown_report(db, mixer_id, kept))
  }
}

fn shown_report(db: State, mixer_id: Str, report: Report?) -> ShownReport? {
  report.map(it => ShownReport { score: it.score, reporter: db.player_name(mixer_id, it.reporter) })
}

fn phones(db: State, outcome: Outcome) -> Phones {
  agreed = outcome.agreement()
  Phones {
    reporter: owner_of(db, agreed?.report.phone),
    confirmer: owner_of(db, agreed?.phone),
    unconfirmed: owner_of(db, outcome.unconfirmed_report()?.phone),
  }
}

fn owner_of(db: State, phone: Text?) -> Text? { account.name_of(db, try phone) }

fn corrected_from(outcome: Outcome) -> Score? {
  agreed = try outcome.agreement()
  replaced = try agreed.replaced
  if replaced.score == agreed.report.score { none } else { replaced.score }
}
