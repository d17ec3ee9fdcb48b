// Asking for a hint, and acting on it.
import icons { Icon }
import /share/grid { Change, Grid }
import /src/playing { Progress, Sheet }
import ./grid_view
import ./picks

// The windows in which puzzle_screen.css puts the hint level with the grid.
const wide_window = "(min-width: 1200px)"

// `grid` also has the marks that are still being saved.
pub view HintPanel(sheet: Sheet, progress: Progress, grid: Grid, on.apply: List<Change>) {
  // The server only called the saved marks ready.
  live is_ready_for_other_marks = progress.advice?.is_ready == true and grid != progress.grid
  live advice = if @is_ready_for_other_marks { none } else { progress.advice }
  live unmade = (@advice?.changes else []).filter(it => progress.grid.mark(it.cell) != it.mark)

  fn take_hint() {
    await Server.playing.take_hint(sheet.date)
    if Window.matches_media(wide_window) { grid_view.show_grid() }
    Window.scroll_into_view("hint")
  }

  <div
    id="hint"
    class="stack panel"
    tabindex="-1"
    class.has-advice={@advice is not none}
    class.is-warning={@advice?.is_warning == true}
  >
    <div class="row">
      <h2>"Hint"</h2>
      if @unmade.first() is some(first) {
        <button class="small" on.click={grid_view.go_to_cell(sheet.shape, first.cell)}>
          <Icon name={icons.locate_fixed}/>"Show me"
        </button>
      }
      <span class="muted end">"{progress.hints.with_noun("hint", "hints")} taken"</span>
    </div>
    <div class="message">
      <p role="status" class="advice">{@advice?.text else ""}</p>
      if @advice is none {
        <p class="muted">
          "A hint starts from your own marks. If one of them is wrong, it tells you that first. Each hint shows on the scoreboard."
        </p>
      }
    </div>
    <div class="row">
      <button on.click={await take_hint()}>
        <Icon name={icons.lightbulb}/>"Next deduction"
      </button>
      if @advice is some(advice) and not advice.changes.is_empty() {
        <button on.click={on.apply(advice.changes)}>
          <Icon name={icons.pencil}/>
          if advice.is_warning { "Fix it" } else { "Mark it" }
        </button>
      }
      if @advice?.is_ready == true and picks.answer_in(grid, sheet.shape) is some(answer) {
        <button on.click={await Server.playing.submit(sheet.date, answer)}>
          <Icon name={icons.check}/>"Submit it"
        </button>
      }
    </div>
  </div>
}
