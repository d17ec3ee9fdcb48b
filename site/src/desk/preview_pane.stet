// Shows an editor the puzzle that they'd get, as they type.
import icons { Icon }
import /src/desk { Preview, Recipe }
import ../solution { AnswerList, Walkthrough }

const typing_pause = 300ms

// `recipe` is none while the form has no date.
pub view PreviewPane(recipe: Recipe?, is_sample: Bool = false, on.reshuffle) {
  var preview: Preview? = none
  var problem = ""

  task refresh {
    restart on recipe

    await sleep(typing_pause)
    current = recipe else {
      (@preview, @problem) = (none, "Pick a date.")
      return
    }

    @preview = await Server.desk.preview(current) catch error {
      @problem = error.message
      none
    }
  }

  <div class="card stack preview">
    <div class="row">
      <h2>
        if is_sample { "Sample preview" } else { "Preview" }
      </h2>
      <button type="button" class="small end" disabled={@preview is none} on.click={on.reshuffle()}>
        <Icon name={icons.shuffle}/>"Different clues"
      </button>
    </div>
    if is_sample {
      <p class="muted">"Each puzzle from this theme gets its own answer and clues."</p>
    }
    if @preview is some(preview) {
      <Contents preview={preview}/>
    } else {
      <div class="empty">
        <p>"The clues will appear here."</p>
        <p class="problem">{@problem}</p>
      </div>
    }
  </div>
}

view Contents(preview: Preview) {
  <p class="status success">"One answer, and no guessing"</p>
  <ol class="preview-clues">
    for index, clue in preview.clues key index { <li>{clue}</li> }
  </ol>
  for note in preview.order_notes { <p class="muted"><small>{note}</small></p> }
  <div>
    <details>
      <summary>"The answer"</summary>
      <AnswerList theme={preview.theme} answer={preview.answer}/>
    </details>
    <Walkthrough steps={preview.walkthrough}/>
  </div>
}
