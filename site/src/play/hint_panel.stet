// Asking for a hint, and acting on it.
import icons { Icon }
import time { Date }
import /share/grid { Change }
import /src/playing { Progress }

pub view HintPanel(date: Date, progress: Progress, on.apply: List<Change>) {
  live advice = progress.advice

  <div
    class="stack panel"
    tabindex="-1"
    class.has-advice={@advice is not none}
    class.is-warning={@advice?.is_warning == true}
  >
    <div class="row">
      <h2>"Hint"</h2>
      <span class="muted end">"{progress.hints.with_noun("hint", "hints")} taken"</span>
    </div>
    <div class="message">
      <p role="status" class="advice">{@advice?.text else ""}</p>
      if @advice is none {
        <p class="muted">
          "A hint starts from your own marks. If one of them is wrong, it tells you that first. Each hint shows on the scoreboard."
        </p>
      }
    </div>
    <div class="row">
      <button on.click={await Server.playing.take_hint(date)}>
        <Icon name={icons.lightbulb}/>"Next deduction"
      </button>
      if @advice is some(advice) and not advice.changes.is_empty() {
        <button on.click={on.apply(advice.changes)}>
          <Icon name={icons.pencil}/>
          if advice.is_warning { "Fix it" } else { "Mark it" }
        </button>
      }
    </div>
  </div>
}
