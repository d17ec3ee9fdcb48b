// The one question that an editor may be asked before a puzzle or a theme is saved.
import icons { Icon }
import widgets/dialog
import /share/starter_themes { starter_themes }
import /share/theme { Theme }
import /share/tidying { tidy_lists }
import /src/themes { OwnTheme }
import ./orderings { Ordering, to_confirm }

// `typed` is what the form holds. If that's a puzzle, `saved` is its theme as that was last saved.
pub helper confirmation(
  typed: Theme?,
  own: List<OwnTheme>,
  saved: Theme? = none,
  is_for_today: Bool = false,
) {
  pub var is_asking = false
  var is_confirmed = false

  live trusted = starter_themes.flat_map(theme => theme.lists)
    + own.flat_map(it => it.outline.theme.lists)
    + (saved?.lists else [])

  pub live lists = to_confirm(typed.map(theme => tidy_lists(theme)) else [], @trusted)
  pub live opens_now = is_for_today

  pub fn ask() -> Bool {
    @is_asking = true
    await until not @is_asking
    @is_confirmed
  }

  pub fn answer(is_yes: Bool) { (@is_asking, @is_confirmed) = (false, is_yes) }
}

// The dialog follows the form, so a yes is for the very lists that get saved. If another tab saves
// meanwhile, the form refuses to send its Edit.
pub fn is_sure(confirming: confirmation) -> Bool {
  (confirming.lists.is_empty() and not confirming.opens_now) or await confirming.ask()
}

// Draw this outside the form, which takes no presses while it waits. `on.reverse` gets a list's
// position.
pub view SaveDialog(confirming: confirmation, on.reverse: Int) {
  if not confirming.is_asking { return }

  has_lists = not confirming.lists.is_empty()
  title = if confirming.opens_now { "Publish today's puzzle?" } else { "Is this what you mean?" }

  <dialog.AlertDialog aria-label={title} on.close={confirming.answer(false)}>
    <div class="stack question">
      // With the focus here, a second Enter neither confirms nor reverses anything.
      <h2 tabindex="-1" autofocus={has_lists}>{title}</h2>
      if has_lists {
        <p class="muted">"If a sentence says the opposite of what you mean, reverse its list."</p>
      }
      for ordering in confirming.lists {
        <Meaning
          ordering={ordering}
          on.reverse={
            confirming.answer(false)
            on.reverse(ordering.position)
          }
        />
      }
      if confirming.opens_now {
        <p>"Everyone can play it at once, and it can't be changed after that."</p>
      }
      <div class="row">
        <button class="end" autofocus={not has_lists} on.click={confirming.answer(false)}>
          if has_lists { "Go back" } else { "Cancel" }
        </button>
        <button class="primary" on.click={confirming.answer(true)}>
          if confirming.opens_now { "Publish" } else { "Confirm" }
        </button>
      </div>
    </div>
  </dialog.AlertDialog>
}

view Meaning(ordering: Ordering, on.reverse) {
  Ordering { position, list } = ordering

  <div class="stack ordering list-{position}">
    <h3>{list.name}</h3>
    <ol class="row">
      for index, item in list.items key index { <li>{item}</li> }
    </ol>
    <p class="meaning">"Whoever {list.meaning()}."</p>
    <div>
      <button class="small" aria-label="Reverse {list.name}" on.click={on.reverse()}>
        <Icon name={icons.arrow_left_right}/>"Reverse"
      </button>
    </div>
  </div>
}
