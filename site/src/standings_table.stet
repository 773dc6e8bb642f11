import icons { Icon }
import extra/data_table { column }
import ../../src/standings { Standing }

pub fn signed(average: F64?) -> Text {
  value = average else return "–"
  sign = if value > 0.0 { "+" } else if value < 0.0 { "−" } else { "" }
  "{sign}{value.abs().to_fixed(2)}"
}

// With a `page`, it's the caller who turns the pages, and there are no buttons for that.
pub view StandingsTable(
  mixer_id: Text,
  rows: List<Standing>,
  page: Int? = none,
  page_size: Int = 100,
) {
  var query = data_table.Query { page_size }
  live paged_query = data_table.Query { ..@query, page: page else @query.page }
  live widest = rows.map(row => (row.average else 0.0).abs()).max_by(it => it) else 0.0
  live columns = [
    column("place", "#"),
    column("name", "Player", cell_class: "wrap"),
    column("average", "Avg. margin"),
    column("wins", "W–L"),
    column("games", "Games"),
    column("scored", "Points"),
  ]
  live table =
    data_table.table(rows, row => row.player_id, @columns, @paged_query, on.query: @query = value)

  <div class="standings">
    <data_table.Table table={@table} label="Standings" empty="Nobody has joined yet." cards={false}>
      view cell(row, field) {
        match field {
          "place" => <span class="place">{row.place.map(place => "{place}") else "–"}</span>
          "name" => <NameCell mixer_id={mixer_id} row={row}/>
          "average" => <AverageCell average={row.average} widest={@widest}/>
          "wins" => "{row.wins}–{row.games - row.wins}"
          "games" => "{row.games}"
          else => "{row.scored}–{row.conceded}"
        }
      }
    </data_table.Table>
    if page is none and @table.page_count > 1 { <data_table.Footer table={@table}/> }
  </div>
}

view NameCell(mixer_id: Text, row: Standing) {
  <span class="person">
    <a class="row-link" href="/mixers/{mixer_id}/standings/{row.player_id}">{row.name}</a>
    if row.holds_title {
      <span class="crown" role="img" aria-label="Holds the title"><Icon name={icons.crown}/></span>
    }
    if row.is_guest { <span class="badge">"Guest"</span> }
    if row.is_me { <span class="badge you">"You"</span> }
  </span>
  if row.games_needed > 0 {
    <small class="short muted">"{row.games_needed.with_noun("game", "games")} short"</small>
  }
  if row.scores_to_confirm > 0 {
    <small class="owes">"{row.scores_to_confirm.with_noun("score", "scores")} to confirm"</small>
  }
}

// The bar goes left or right from the middle, and the table's `widest` margin fills its half.
view AverageCell(average: F64?, widest: F64) {
  live value = average else 0.0
  live percent = if widest > 0.0 { (@value.abs() / widest * 50.0).to_int_clamped(0, 50) } else { 0 }

  <span class="average">
    <span class="track">
      <span class="bar" class.behind={@value < 0.0} style.width="{@percent}%"></span>
    </span>
    <strong>{signed(average)}</strong>
  </span>
}
