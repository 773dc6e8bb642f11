// The table, as a mixer's people see it.
import fields
import server/backend { User }
import ./access { Viewer }
import ./history { SavedRound }
import ./ranking { Tally }
import ./scoring
import ./state { State }

// Someone who has no confirmed game has no `place` or `average` yet.
pub data Standing {
  key player_id: Text,
  name: Text,
  is_me: Bool,
  is_guest: Bool,
  place: Int?,
  average: F64?,
  games: Int,
  wins: Int,
  scored: Int,
  conceded: Int,
  games_needed: Int,
  holds_title: Bool,
  scores_to_confirm: Int,
}

pub Standing is fields.Fields

// The best comes first.
export query list(user: User, db: State, mixer_id: Text) -> List<Standing> {
  claim succeeds == access.belongs(db, user.id, mixer_id)
  claim if succeeds and db.mixer_row(mixer_id) is some(found) {
    everyone = ranking.tallies(db.players_of(mixer_id).keys(), db.rounds_of(mixer_id))
    is_table_of(result, everyone, found.details.minimum_games)
  }

  viewer = access.viewer(db, user, mixer_id)
  rounds = access.rounds(db, viewer)
  everyone = ranking.tallies(access.players(db, viewer).keys(), rounds)
  table_of(db, viewer, everyone, confirmations_owed(rounds))
}

// By player. Someone who owes none is left out.
fn confirmations_owed(rounds: [SavedRound]) -> Map<Text, Int> {
  var owed = Map<Text, Int>()
  for saved in rounds {
    for position, game in saved.drawn.games {
      for id in scoring.confirmers(game, saved.outcomes[position]) {
        owed.get_or_insert(id, 0) += 1
      }
    }
  }

  owed
}

fn table_of(db: State, viewer: Viewer, everyone: [Tally], owed: Map<Text, Int>) -> List<Standing> {
  claim is_table_of(result, everyone, viewer.mixer.details.minimum_games)

  minimum = viewer.mixer.details.minimum_games
  holders = ranking.title_holders(everyone, minimum)
  standings = everyone.map(tally => Standing {
    player_id: tally.player_id,
    name: db.player_name(viewer.mixer_id, tally.player_id),
    is_me: tally.player_id == viewer.player_id,
    is_guest: db.guest_status(viewer.mixer_id, tally.player_id) is :current(_) | :removed(_),
    place: if tally.games > 0 { ranking.place_of(tally, everyone) } else { none },
    average: if tally.games > 0 { F64(tally.margin()) / F64(tally.games) } else { none },
    games: tally.games,
    wins: tally.wins,
    scored: tally.scored,
    conceded: tally.conceded,
    games_needed: max(0, minimum - tally.games),
    holds_title: holders.has(tally),
    scores_to_confirm: owed.get(tally.player_id) else 0,
  })

  prove every i, tally in everyone { is_line_of(standings[i], tally, everyone, minimum) }
  standings.sorted_by(standing => standing.place else Int.max_value())
}

// It has one line for each player, in the order of their places. Those with no place come last.
spec fn is_table_of(lines: [Standing], everyone: [Tally], minimum: Int) -> Bool {
  lines.size == everyone.size
    and (every tally in everyone {
      any line in lines { is_line_of(line, tally, everyone, minimum) }
    })
    and every i in 1..lines.size {
      if lines[i].place is some(place) { lines[i - 1].place is some(above) and above <= place }
    }
}

spec fn is_line_of(line: Standing, tally: Tally, everyone: [Tally], minimum: Int) -> Bool {
  line.player_id == tally.player_id
    and line.games == tally.games
    and line.wins == tally.wins
    and line.scored == tally.scored
    and line.conceded == tally.conceded
    and line.games_needed == max(0, minimum - tally.games)
    and line.holds_title == ranking.earns_title(tally, everyone, minimum)
    and match line.place {
      some(place) => tally.games > 0 and place == ranking.place_among(tally, everyone)
      none => tally.games == 0
    }
}
