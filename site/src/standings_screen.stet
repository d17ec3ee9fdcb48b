// Everyone's totals for the recent puzzles.
import extra/data_table { column }
import /share/score_rows { standings_days }
import /src/scores
import ./layout { Shell }
import ./scoreboard { Place, Player }

view StandingsScreen() at "/standings" in Shell {
  live rows = await Server.scores.standings()
  live columns = [
    column("place", "#", width: 52),
    column("name", "Player", cell_class: "wrap"),
    column("solved", "Solved", numeric: true),
    column("hints", "Hints", numeric: true),
    column("wrong_answers", "Misses", numeric: true),
    column("streak", "Streak", numeric: true),
  ]
  live table = data_table.table(@rows, row => row.id, @columns)

  <title>"Standings"</title>
  <main class="flow">
    <hgroup>
      <h1>"Standings"</h1>
      <p>
        "Who has solved the most puzzles from the last {standings_days} days, with the fewest hints and wrong answers."
      </p>
    </hgroup>
    <data_table.Table
      table={@table}
      label="Standings"
      class="scores standings"
      cards={false}
      empty="Nobody has solved a recent puzzle yet."
    >
      view cell(row, field) {
        match field {
          "place" => <Place place={row.place}/>
          "name" => <Player name={row.name} is_me={row.is_me}/>
          else => "{@table.cell_text(row, field)}"
        }
      }
    </data_table.Table>
    if @table.page_count > 1 { <data_table.Footer table={@table}/> }
  </main>
}
