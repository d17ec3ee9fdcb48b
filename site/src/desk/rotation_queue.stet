// The part of the desk that shows whose theme stands in when.
import fields
import icons { Icon }
import extra/data_table { Query, column }
import widgets/dialog
import /src/rotation { Turn }

data Row { number: Int, turn: Turn }

Row is fields.Fields

pub view RotationQueue(turns: List<Turn>) {
  var query = Query { page_size: 10 }
  live rows = List.filled_by(turns.size, index => Row { number: index + 1, turn: turns[index] })
  live columns = [
    column("turn.title", "Theme", sortable: false, cell_class: "wrap"),
    column("turn.editor", "Editor", sortable: false, cell_class: "wrap"),
    data_table.actions_column("Actions", width: 120),
  ]
  live table =
    data_table.table(@rows, row => row.turn.id, @columns, @query, on.query: @query = value)

  <section class="rotation">
    <h2>"The rotation"</h2>
    <p class="muted">
      "When a day begins with no puzzle, the first theme here stands in, and goes to the back."
    </p>
    if turns.any(turn => turn.is_passed_over) {
      <p class="muted">"A theme is passed over while its editor is disabled or no longer staff."</p>
    }
    if turns.is_empty() {
      <p>"No theme is in the rotation."</p>
    } else {
      <data_table.Table table={@table} label="The rotation">
        view cell(row, field) {
          match field {
            "turn.title" => <Title row={row}/>
            "turn.editor" => "{row.turn.editor}"
            else => if row.turn.may_take_out { <TakeOut row={row}/> }
          }
        }
      </data_table.Table>
      if turns.size > 10 {
        <data_table.Footer table={@table} label="Pages of the rotation"/>
      }
    }
  </section>
}

view Title(row: Row) {
  "{row.number}. "
  if row.turn.title is some(title) {
    <span>{title}</span>
  } else {
    <span class="muted"><Icon name={icons.lock}/>" Sealed"</span>
  }
  if row.turn.is_passed_over { " " <span class="badge warning">"Passed over"</span> }
}

view TakeOut(row: Row) {
  <button
    class="ghost small"
    aria-label="Take out number {row.number}"
    on.click={
      Turn { id, editor_id, editor, title, .. } = row.turn
      question = "Take {editor}'s theme out of the rotation?"
      if title is not none
          or await dialog.confirm(question, "Only they can put it back.", accept: "Take out") {
        await Server.rotation.take_out(editor_id, id)
      }
    }
  >
    "Take out"
  </button>
}
