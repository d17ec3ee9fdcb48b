// Who solved a puzzle, and how many hints they took.
import avatar { Avatar }
import extra/data_table { column }
import /share/score_rows { Score }

pub view Scoreboard(scores: List<Score>) {
  live columns = [
    column("place", "#", width: 52),
    column("name", "Player", cell_class: "wrap"),
    column("hints", "Hints", numeric: true),
    column("wrong_answers", "Misses", numeric: true),
  ]
  live table = data_table.table(scores, score => score.id, @columns)

  <h2>"Scoreboard"</h2>
  <data_table.Table
    table={@table}
    label="Scoreboard"
    class="scores"
    cards={false}
    empty="Nobody has solved this one yet."
  >
    view cell(score, field) {
      match field {
        "place" => <Place place={score.place}/>
        "name" => {
          <Player name={score.name} is_me={score.is_me}/>
          if score.is_late { " " <span class="badge">"late"</span> }
        }
        else => "{@table.cell_text(score, field)}"
      }
    }
  </data_table.Table>
  if @table.page_count > 1 { <data_table.Footer table={@table}/> }
  <p class="muted">
    <small>
      "A miss is a wrong answer. The fewest hints and misses wins, however long it takes."
    </small>
  </p>
}

pub view Place(place: Int) {
  <span class="place" class.first={place == 1}>"{place}"</span>
}

pub view Player(name: Str, is_me: Bool) {
  <span class="player" class.me={is_me}>
    <Avatar name={name} class="wide-only"/>
    <span class="player-name">
      {name}
      if is_me { " (you)" }
    </span>
  </span>
}
