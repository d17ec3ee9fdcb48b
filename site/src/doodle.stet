// A half-marked grid, drawn as decoration.
import icons { Icon }

const rows: List<Text> = ["xxox", ".xx.", "xoxx", ".xx."]

pub view Doodle() {
  <div class="doodle" aria-hidden="true">
    for position, mark in rows.join("").bytes key position {
      <span class.yes={mark == 'o'}>
        if mark == 'o' { <Icon name={icons.check}/> }
        if mark == 'x' { <Icon name={icons.x}/> }
      </span>
    }
  </div>
}
