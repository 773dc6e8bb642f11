// The table, as a mixer's people see it.
import fields
import server/backend { User }
import ./access
import ./account
import ./ranking
import ./state { State }

// Someone who has no confirmed game has no `place` or `average` yet.
pub data Standing {
  key player_id: Text,
  name: Text,
  is_me: Bool,
  place: Int?,
  average: F64?,
  games: Int,
  wins: Int,
  scored: Int,
  conceded: Int,
  games_needed: Int,
  holds_title: Bool,
}

pub Standing is fields.Fields

// The best comes first.
export query list(user: User, db: State, mixer_id: Text) -> List<Standing> {
  viewer = access.viewer(db, user, mixer_id)
  minimum = viewer.mixer.details.minimum_games
  everyone = ranking.tallies(access.players(db, viewer).keys(), access.rounds(db, viewer))
  holders = ranking.title_holders(everyone, minimum)
  standings = everyone.map(tally => Standing {
    player_id: tally.player_id,
    name: account.name_of(db, tally.player_id),
    is_me: tally.player_id == viewer.id,
    place: if tally.games > 0 { ranking.place_of(tally, everyone) } else { none },
    average: if tally.games > 0 { F64(tally.margin()) / F64(tally.games) } else { none },
    games: tally.games,
    wins: tally.wins,
    scored: tally.scored,
    conceded: tally.conceded,
    games_needed: max(0, minimum - tally.games),
    holds_title: holders.has(tally),
  })

  standings.sorted_by(standing => standing.place else Int.max_value())
}
