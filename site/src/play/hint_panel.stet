// Asking for a hint, and acting on it.
import icons { Icon }
import time { Date }
import /share/grid { Change }
import /src/playing { Progress }

pub view HintPanel(date: Date, progress: Progress, on.apply: List<Change>) {
  live advice = progress.advice

  <div
    class="stack panel"
    class.has-advice={@advice is not none}
    class.is-warning={@advice?.is_warning == true}
  >
    <p role="status" class="advice">{@advice?.text else ""}</p>
    <div class="row">
      <button id="take-hint" on.click={await Server.playing.take_hint(date)}>
        <Icon name={icons.lightbulb}/>"Next deduction"
      </button>
      <span class="muted tally">"{progress.hints.with_noun("hint", "hints")} taken"</span>
      if @advice is some(advice) and not advice.changes.is_empty() {
        <button
          class="end"
          on.click={
            on.apply(advice.changes)
            Window.focus("take-hint")
          }
        >
          <Icon name={icons.pencil}/>
          if advice.is_warning { "Fix it" } else { "Mark it" }
        </button>
      }
    </div>
  </div>
}
