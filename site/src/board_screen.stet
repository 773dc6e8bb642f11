// A view for a TV or a tablet by the courts. It has no buttons that change anything.
import ../../src/mixers
import ../../src/schedule { Person, ShownGame }
import ../../src/standings { Standing }
import ./bench { Bench }
import ./game_card { GameCard }
import ./layout { Layout }
import ./standings_table { StandingsTable }
import ./title_banner { TitleBanner }

// This much fits at once, and the rest is shown in turn. A full mixer takes at most five turns.
const courts_at_once = 6
const bench_at_once = 28
const lines_at_once = 32
const turn_length = 10s

view BoardScreen(id: Text) at "/board/{id}" in Layout {
  live overview = await Server.mixers.one(id)
  live current = await Server.schedule.current(id)
  live rows = await Server.standings.list(id)
  var turn = 0
  live lines = part_for(@turn, @rows.size, lines_at_once)

  task live { await Server.follow_changes() }

  task take_turns {
    loop {
      await sleep(turn_length)
      @turn += 1
    }
  }

  <title>"{@overview.details.title}: big screen"</title>
  <main class="board dark">
    <header class="row">
      <img src="/ball.svg" alt="" width="44" height="44"/>
      <h1>
        {@overview.details.title}
        if not @overview.is_finished and @current.latest is some(latest) {
          " · Round {latest.number}"
        }
      </h1>
      <p class="end">
        if not @overview.is_finished { "Join with " <strong>{@overview.code}</strong> }
      </p>
      <a class="button ghost" href="/mixers/{id}">"Exit"</a>
    </header>
    <section class="play">
      if @overview.is_finished {
        <TitleBanner overview={@overview} rows={@rows}/>
      } else if @current.latest is some(latest) {
        <Courts games={latest.games} turn={@turn}/>
        <Waiting bench={latest.bench} turn={@turn}/>
      } else {
        <p class="empty">"The courts will show here once the first round is drawn."</p>
      }
    </section>
    <section class="ranks" class.roomy={@rows.size <= lines_at_once / 2}>
      <StandingsTable
        mixer_id={id}
        rows={@rows.map(row => Standing { ..row, is_me: false })}
        page={@lines.start / lines_at_once + 1}
        page_size={lines_at_once}
      />
      <Caption what="Lines" part={@lines}/>
    </section>
  </main>
}

view Courts(games: List<ShownGame>, turn: Int) {
  live part = part_for(turn, games.size, courts_at_once)

  <div
    class="games courts"
    class.two={games.size == 2}
    class.four={games.size is 3 | 4}
    class.six={games.size > 4}
  >
    for game in games[@part.start..@part.end] {
      <GameCard game={ShownGame { ..game, my_part: :nothing, guests: [] }}/>
    }
  </div>
  <Caption what="Games" part={@part}/>
}

view Waiting(bench: List<Person>, turn: Int) {
  live part = part_for(turn, bench.size, bench_at_once)

  <Bench
    bench={bench[@part.start..@part.end].map(it => Person { ..it, name: shortened(it.name) })}
  />
  <Caption what="Sitting out," part={@part}/>
}

// A few very long names would otherwise leave no room for the courts.
fn shortened(name: Str) -> Text {
  if name.char_count() <= 24 {
    name
  } else {
    "{name.chars.list()[..23].map(it => "{it}").join("")}…"
  }
}

// The stretch of a list that's on the screen.
data Part { start: Int, end: Int, total: Int }

fn part_for(turn: Int, total: Int, at_once: Int) -> Part {
  start = turn % max(1, total.ceil_div(at_once)) * at_once
  Part { start, end: min(total, start + at_once), total }
}

view Caption(what: Str, part: Part) {
  if part.end - part.start < part.total {
    <p class="caption">"{what} {part.start + 1}–{part.end} of {part.total}"</p>
  }
}
