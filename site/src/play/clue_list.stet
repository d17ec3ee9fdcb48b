// The clues, which a player can tick off as they use them up.
import /src/playing { Progress, Sheet }

pub view ClueList(sheet: Sheet, progress: Progress) {
  <h2>"Clues"</h2>
  <ol class="clues">
    for index in 0..sheet.clues.size {
      <ClueRow sheet={sheet} progress={progress} index={index}/>
    }
  </ol>
  <div class="stack muted notes">
    <p>"Each item goes with exactly one item from every other list."</p>
    for note in sheet.order_notes { <p>{note}</p> }
  </div>
}

view ClueRow(sheet: Sheet, progress: Progress, index: Int) {
  live unsaved = Server.playing.strike_clue.pending.last_where(
    call => (call.args.date, call.args.clue) == (sheet.date, index)
  )
  live is_struck = @unsaved?.args.is_struck else progress.struck_clues.has(index)

  <li
    class.struck={@is_struck and not progress.is_solved}
    class.cited={progress.advice?.clue == index}
  >
    <label>
      <b>"{index + 1}"</b>
      <span class="clue">{sheet.clues[index]}</span>
      if not progress.is_solved {
        <input
          type="checkbox"
          aria-label="Done with clue {index + 1}"
          checked={@is_struck}
          on.change={Server.playing.strike_clue(sheet.date, index, checked)}
        />
      }
    </label>
  </li>
}
