// The screens on which an editor sets a new puzzle, or revises one.
import drafts
import editing { Draft }
import form_state
import icons { Icon }
import locale
import time { Date }
import widgets/dialog
import widgets/menus
import /share/seeds { new_seed }
import /share/starter_themes { starter_themes }
import /share/theme { Theme }
import /src/desk { Recipe }
import /src/themes { Outline, OwnTheme }
import ../layout { Shell }
import ./composer { Composer, FieldsAndPreview, return_to_desk }
import ./confirmation { confirmation, is_sure }
import ./own_themes { contents_of }
import ./preview_pane { PreviewPane }
import ./theme_fields { DifficultyField, ThemeFields, blank_theme }

view NewPuzzleScreen() at "/desk/new" in Shell {
  live schedule = await Server.desk.upcoming()
  live own = await Server.themes.list()
  var blank = Recipe {
    date: @schedule.first_free,
    theme: blank_theme(),
    difficulty: :medium,
    // allow(needs-browser): A form that was drawn without a fresh seed would repeat an old answer.
    seed: new_seed(),
  }

  // As a preset, the date and the seed are kept with a draft, though they differ at the next visit.
  var draft = Draft<Recipe>.blank().preset((edit new) => new.set(@blank))
  live confirming =
    confirmation(@draft.theme.value(), @own, is_for_today: @draft.date.value() == @schedule.today)

  // When another tab takes the draft, this form starts over from its preset. So as soon as a draft
  // has begun with one seed, the preset gets the next.
  task draw_ahead {
    run while form_state.is_dirty("new-puzzle")

    @blank.seed = new_seed()
  }

  // This only asks if the form has words that would be lost.
  fn may_replace_theme() -> Bool {
    typed = @draft.theme.value() else @blank.theme
    typed == @blank.theme
      or starter_themes.has(typed)
      or @own.any(it => it.outline.theme == typed)
      or await dialog.confirm("Replace what you've entered?", accept: "Replace")
  }

  action start_from_starter(theme: Theme) {
    skip if running

    if await may_replace_theme() { @draft.theme.set(theme) }
  }

  action start_from_own(outline: Outline) {
    skip if running

    if not await may_replace_theme() { return }
    @draft.theme.set(outline.theme)
    @draft.difficulty.set(outline.difficulty)
    @draft.seed.set(new_seed())
  }

  <title>"New puzzle"</title>
  <Composer
    id="new-puzzle"
    edits={edit @draft}
    key={1}
    theme={edit @draft.theme}
    confirming={@confirming}
    save_label="Schedule"
    on.submit={
      if not await is_sure(@confirming) { return }
      await Server.desk.schedule(form)
      form.reset()
      return_to_desk("The puzzle is scheduled.")
    }
  >
    view heading() {
      <h1>"New puzzle"</h1>
      <div class="row">
        <span class="muted">"Enter your own lists, or start from"</span>
        if not @own.is_empty() {
          <ThemeMenu own={@own} on.pick={start_from_own(value.outline)}/>
        }
        for theme in starter_themes key theme.title {
          <button class="small" on.click={start_from_starter(theme)}>{theme.title}</button>
        }
      </div>
    }
    view fields() { <RecipeFields recipe={edit @draft}/> }
    <drafts.Autosave name="new puzzle"/>
  </Composer>
}

// There may be a hundred, so they don't get a button each.
view ThemeMenu(own: List<OwnTheme>, on.pick: OwnTheme) {
  live by_title = {
    var sorted = copy own
    locale.sort_by(edit sorted, it => it.outline.theme.title)
    sorted
  }

  <menus.Menu class="small" popup_label="Your themes" popup_class="theme-menu">
    view label() { "Your themes" <Icon name={icons.chevron_down}/> }
    for kept in @by_title {
      <menus.MenuItem on.click={on.pick(kept)}>
        <span>{kept.outline.theme.title} <small class="muted">{contents_of(kept)}</small></span>
      </menus.MenuItem>
    }
  </menus.Menu>
}

view RevisePuzzleScreen(date: Date) at "/desk/puzzles/{date}" in Shell {
  live schedule = await Server.desk.upcoming()
  live own = await Server.themes.list()
  live saved = await Server.desk.recipe_for(date)
  var draft = Draft.of(@saved)
  live confirming = confirmation(
    @draft.theme.value(),
    @own,
    saved: @saved.theme,
    is_for_today: @draft.date.value() == @schedule.today,
  )

  <title>"Revise a puzzle"</title>
  <Composer
    edits={edit @draft}
    key={date.day_number()}
    theme={edit @draft.theme}
    confirming={@confirming}
    save_label="Save"
    on.submit={
      if not await is_sure(@confirming) { return }
      await Server.desk.revise(date, form)
      return_to_desk("Your changes are saved.")
    }
  >
    view heading() {
      <h1>"Revise the puzzle for {locale.date(date, :month_and_day)}"</h1>
    }
    view fields() { <RecipeFields recipe={edit @draft}/> }
    <drafts.Autosave name="revised puzzle"/>
  </Composer>
}

view RecipeFields(edit recipe: Draft<Recipe>) {
  <FieldsAndPreview>
    <ThemeFields theme={edit @recipe.theme}/>
    <div class="columns choices">
      <label>
        "Date"
        <input type="date" value={edit @recipe.date} required/>
      </label>
      <DifficultyField difficulty={edit @recipe.difficulty}/>
    </div>
    view preview() {
      <PreviewPane recipe={@recipe.value()} on.reshuffle={@recipe.seed.set(new_seed())}/>
    }
  </FieldsAndPreview>
}
