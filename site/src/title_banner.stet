// Who has won the title, or is leading for it.
import icons { Icon }
import locale
import ../../src/mixers { Overview }
import ../../src/standings { Standing }
import ./standings_table { signed }

pub view TitleBanner(overview: Overview, rows: List<Standing>) {
  live holders = rows.filter(row => row.holds_title)

  <div class="banner" class.final={overview.is_finished and not @holders.is_empty()}>
    <div>
      <p class="eyebrow">{caption(overview.is_finished, @holders.size)}</p>
      if @holders.first() is some(best) {
        <h2>{locale.list(@holders.map(holder => holder.name))}</h2>
        <p>"{signed(best.average)} points a game, over {best.games.with_noun("game", "games")}"</p>
      } else {
        <h2>"Nobody has qualified"</h2>
        <p>
          "It takes {overview.details.minimum_games.with_noun("confirmed game", "confirmed games")}."
        </p>
      }
    </div>
    <Icon name={icons.trophy} class="trophy wide-only"/>
  </div>
}

table caption(is_finished: Bool, holders: Int) -> Str {
  false | _ => "Leading for the title"
  true  | 0 => "Finished"
  true  | 1 => "Champion"
  true  | _ => "Joint champions"
}
