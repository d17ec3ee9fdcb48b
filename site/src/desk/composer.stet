// The screens on which an editor sets a new puzzle, or revises one.
import drafts
import editing { Draft }
import form_state
import icons { Icon }
import locale
import router
import time { Date }
import widgets/dialog
import widgets/menus
import widgets/toasts
import /share/difficulty { Difficulty }
import /share/starter_themes { starter_themes }
import /share/theme { Theme, ThemeList }
import /src/desk { Recipe }
import /src/themes { OwnTheme }
import ../layout { Shell }
import ./confirmation { SaveDialog, confirmation, is_sure }
import ./own_themes { contents_of }
import ./preview_pane { PreviewPane }
import ./theme_fields { DifficultyField, ThemeFields, blank_theme }

view NewPuzzleScreen() at "/desk/new" in Shell {
  live schedule = await Server.desk.upcoming()
  live own = await Server.themes.list()
  var blank = Recipe {
    date: @schedule.first_free,
    theme: blank_theme(),
    difficulty: :medium,
    // allow(needs-browser): A form that was drawn without a fresh seed would repeat an old answer.
    seed: new_seed(),
  }

  // As a preset, the date and the seed are kept with a draft, though they differ at the next visit.
  var draft = Draft<Recipe>.blank().preset((edit new) => new.set(@blank))
  live confirming =
    confirmation(@draft.theme.value(), @own, is_for_today: @draft.date.value() == @schedule.today)

  // When another tab takes the draft, this form starts over from its preset. So as soon as a draft
  // has begun with one seed, the preset gets the next.
  task draw_ahead {
    run while form_state.is_dirty("new-puzzle")

    @blank.seed = new_seed()
  }

  // Only an editor's own theme has a difficulty.
  action start_from(theme: Theme, difficulty: Difficulty?) {
    skip if running

    typed = @draft.theme.value() else @blank.theme
    has_own_words = typed != @blank.theme
      and not starter_themes.has(typed)
      and not @own.any(it => it.outline.theme == typed)
    if has_own_words
        and not await dialog.confirm("Replace what you've entered?", accept: "Replace") {
      return
    }

    @draft.theme.set(theme)
    if difficulty is some(level) {
      @draft.difficulty.set(level)
      @draft.seed.set(new_seed())
    }
  }

  <title>"New puzzle"</title>
  <main class="flow composer">
    <h1>"New puzzle"</h1>
    <div class="row">
      <span class="muted">"Enter your own lists, or start from"</span>
      if not @own.is_empty() {
        <ThemeMenu own={@own} on.pick={start_from(value.outline.theme, value.outline.difficulty)}/>
      }
      for theme in starter_themes key theme.title {
        <button class="small" on.click={start_from(theme, none)}>{theme.title}</button>
      }
    </div>
    <form
      id="new-puzzle"
      edits={edit @draft}
      key={1}
      on.submit={
        if not await is_sure(@confirming) { return }
        await Server.desk.schedule(form)
        form.reset()
        finish("The puzzle is scheduled.")
      }
    >
      <div class="autosave"><drafts.Autosave name="new puzzle"/></div>
      <RecipeFields recipe={edit @draft}/>
      <footer>
        <button
          type="button"
          on.click={
            form.reset()
            router.push("/desk")
          }
        >
          "Cancel"
        </button>
        <button class="primary">
          if @draft.date.value() == @schedule.today { "Publish now" } else { "Schedule" }
        </button>
      </footer>
    </form>
    <SaveDialog
      confirming={@confirming}
      on.reverse={reverse_items(edit @draft.theme.lists[value])}
    />
  </main>
}

// There may be a hundred, so they don't get a button each.
view ThemeMenu(own: List<OwnTheme>, on.pick: OwnTheme) {
  live by_title = {
    var sorted = copy own
    locale.sort_by(edit sorted, it => it.outline.theme.title)
    sorted
  }

  <menus.Menu class="small" popup_label="Your themes" popup_class="theme-menu">
    view label() { "Your themes" <Icon name={icons.chevron_down}/> }
    for kept in @by_title {
      <menus.MenuItem on.click={on.pick(kept)}>
        <span>{kept.outline.theme.title} <small class="muted">{contents_of(kept)}</small></span>
      </menus.MenuItem>
    }
  </menus.Menu>
}

view RevisePuzzleScreen(date: Date) at "/desk/puzzles/{date}" in Shell {
  live schedule = await Server.desk.upcoming()
  live own = await Server.themes.list()
  live saved = await Server.desk.recipe_for(date)
  var draft = Draft.of(@saved)
  live confirming = confirmation(
    @draft.theme.value(),
    @own,
    saved: @saved.theme,
    is_for_today: @draft.date.value() == @schedule.today,
  )

  <title>"Revise a puzzle"</title>
  <main class="flow composer">
    <h1>"Revise the puzzle for {locale.date(date, :month_and_day)}"</h1>
    <form
      edits={edit @draft}
      key={date.day_number()}
      on.submit={
        if not await is_sure(@confirming) { return }
        await Server.desk.revise(date, form)
        finish("Your changes are saved.")
      }
    >
      <div class="autosave"><drafts.Autosave name="revised puzzle"/></div>
      <RecipeFields recipe={edit @draft}/>
      <footer>
        <button
          type="button"
          on.click={
            form.reset()
            router.push("/desk")
          }
        >
          "Cancel"
        </button>
        <button class="primary">
          if @draft.date.value() == @schedule.today { "Publish now" } else { "Save" }
        </button>
      </footer>
    </form>
    <SaveDialog
      confirming={@confirming}
      on.reverse={reverse_items(edit @draft.theme.lists[value])}
    />
  </main>
}

view RecipeFields(edit recipe: Draft<Recipe>) {
  <div class="recipe">
    <div class="stack fields">
      <ThemeFields theme={edit @recipe.theme}/>
      <div class="columns choices">
        <label>
          "Date"
          <input type="date" value={edit @recipe.date} required/>
        </label>
        <DifficultyField difficulty={edit @recipe.difficulty}/>
      </div>
    </div>
    <PreviewPane recipe={@recipe.value()} on.reshuffle={@recipe.seed.set(new_seed())}/>
  </div>
}

pub fn new_seed() -> Int { Random.below(1 << 50) }

pub fn reverse_items(edit list: Draft<ThemeList>) {
  list.items.set((list.items.value() else []).reversed())
}

pub fn finish(news: Str) {
  toasts.show(news, kind: :success)
  router.push("/desk")
}
