// The player's answer. It follows the grid, and choosing here marks the grid.
import /share/grid { Cell, Change, Grid, Item, ItemIndex, ListIndex }
import /src/playing { Progress, Sheet }
import ./picks

pub view AnswerForm(sheet: Sheet, progress: Progress, grid: Grid, on.mark: List<Change>) {
  live answer = picks.answer_in(grid, sheet.shape)
  live is_refused = @answer is not none and @answer == progress.last_answer

  <div class="stack answer" data-never-store="">
    <h2>"Your answer"</h2>
    <div class="picks" style.--lists="{sheet.shape.lists - 1}">
      for owner in sheet.shape.items_in(0) key owner.index {
        <b>{sheet.theme.name_of(owner)}</b>
        for list in 1..sheet.shape.lists {
          <Pick sheet={sheet} grid={grid} owner={owner} list={list} on.mark={on.mark(value)}/>
        }
      }
    </div>
    if @is_refused {
      <p class="alert danger" role="alert">"Not quite. That answer breaks at least one clue."</p>
    }
    <div class="row">
      <button
        class="primary"
        disabled={@answer is none or @is_refused}
        on.click={if @answer is some(answer) { await Server.playing.submit(sheet.date, answer) }}
      >
        "Submit answer"
      </button>
      <span class="muted">
        if progress.wrong_answers > 0 {
          "{progress.wrong_answers.with_noun("wrong answer", "wrong answers")} so far"
        } else if @answer is none {
          "First give each item exactly one owner."
        } else {
          "A wrong answer costs as much as a hint."
        }
      </span>
    </div>
  </div>
}

view Pick(sheet: Sheet, grid: Grid, owner: Item, list: ListIndex, on.mark: List<Change>) {
  live choices = sheet.theme.lists[list]
  live picked: ItemIndex? = picks.pick(grid, sheet.shape, owner, list)
  live is_shared =
    @picked is some(index) and grid.has_rival_yes(Cell.of(owner, Item { list, index }))
  var covered_no: Cell? = none

  fn choose(choice: ItemIndex?) {
    changes = picks.picking(grid, owner, list, choice, @covered_no)
    @covered_no = changes.first_where(change => grid.mark(change.cell) == false)?.cell
    on.mark(changes)
  }

  <select
    aria-label="{@choices.name} for {sheet.theme.name_of(owner)}"
    class="list-{list}"
    class.picked={@picked is not none}
    class.shared={@is_shared}
    value={@picked}
    on.change={choose(value)}
    on.blur={@covered_no = none}
  >
    <option value="">"{@choices.name}…"</option>
    for index, name in @choices.items key index { <option value="{index}">{name}</option> }
  </select>
}
