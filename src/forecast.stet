// What the next round would be like, if it were drawn now.
import server/backend { User }
import ./access
import ./draws
import ./fairness
import ./history { History }
import ./pairing
import ./schedule { Person }
import ./seating
import ./state { State }

// It's `maybe` for those who are level on games, when there are seats for only some of them.
pub type Chance = plays | maybe | sits_out

pub data Place { person: Person, games: Int, chance: Chance }

// `line` has everyone who is present, beginning with whoever has played least.
pub data Forecast { number: Int, game_count: Int, line: List<Place>, obstacle: Text? }

export query next_round(user: User, db: State, mixer_id: Text) -> Forecast {
  // Nobody is told that they may play in a round that the organizer couldn't draw.
  claim if succeeds and db.mixer_row(mixer_id) is some(found) and not found.is_finished {
    draws.may_draw(db, found.organizer_id, mixer_id, result.number)
      or every place in result.line { place.chance is :sits_out }
  }

  viewer = access.viewer(db, user, mixer_id)
  past = History(access.rounds(db, viewer))
  present = access.present(db, viewer)
  proof fairness.counts_everyone(db, mixer_id, present)
  ids = pairing.waiting_line(present, past)
  court_count = viewer.mixer.open_courts().size
  number = past.rounds + 1
  obstacle = draws.obstacle(number, ids.size, court_count)
  game_count = if obstacle is none { seating.game_count(ids.size, court_count) } else { 0 }
  sure = pairing.sure_seats(ids, 4 * game_count, past)
  contenders = pairing.contenders(ids, 4 * game_count, past)
  line = List.filled_by(ids.size, i => Place {
    person: schedule.person(db, viewer, ids[i]),
    games: past.games_of(ids[i]),
    chance: if i < sure { :plays } else if i < contenders { :maybe } else { :sits_out },
  })

  Forecast { number, game_count, line, obstacle }
}
