// The screens on which an editor adds a theme, or changes one.
import drafts
import editing { Draft }
import router
import time { Date }
import /src/desk { Recipe }
import /src/themes { Outline, OwnTheme }
import ../layout { Shell }
import ./composer { finish, new_seed, reverse_items }
import ./confirmation { SaveDialog, confirmation, is_sure }
import ./preview_pane { PreviewPane }
import ./theme_fields { DifficultyField, ThemeFields, blank_theme }

view NewThemeScreen() at "/desk/themes/new" in Shell {
  live own = await Server.themes.list()

  <NewTheme start={Outline { theme: blank_theme(), difficulty: :medium }} own={@own}/>
}

view KeepThemeScreen(date: Date) at "/desk/puzzles/{date}/keep" in Shell {
  live own = await Server.themes.list()
  live puzzle = await Server.desk.recipe_for(date)

  <NewTheme start={Outline { theme: @puzzle.theme, difficulty: @puzzle.difficulty }} own={@own}/>
}

view NewTheme(start: Outline, own: List<OwnTheme>) {
  var draft = Draft<Outline>.blank().preset((edit new) => new.set(start))
  live confirming = confirmation(@draft.theme.value(), own)

  <title>"New theme"</title>
  <main class="flow composer">
    <h1>"New theme"</h1>
    <form
      edits={edit @draft}
      key={1}
      on.submit={
        if not await is_sure(@confirming) { return }
        _ = await Server.themes.add(form)
        form.reset()
        finish("The theme is saved.")
      }
    >
      <div class="autosave"><drafts.Autosave name="new theme"/></div>
      <OutlineFields outline={edit @draft}/>
      <footer>
        <button
          type="button"
          on.click={
            form.reset()
            router.push("/desk")
          }
        >
          "Cancel"
        </button>
        <button class="primary">"Save theme"</button>
      </footer>
    </form>
    <SaveDialog
      confirming={@confirming}
      on.reverse={reverse_items(edit @draft.theme.lists[value])}
    />
  </main>
}

view ChangeThemeScreen(id: Text) at "/desk/themes/{id}" in Shell {
  live own = await Server.themes.list()
  live saved = await Server.themes.outline_of(id)
  var draft = Draft.of(@saved)
  live confirming = confirmation(@draft.theme.value(), @own)

  <title>"Change a theme"</title>
  <main class="flow composer">
    <hgroup>
      <h1>"Change a theme"</h1>
      <p>"Puzzles that were made from it stay as they are."</p>
    </hgroup>
    <form
      edits={edit @draft}
      key={id}
      on.submit={
        if not await is_sure(@confirming) { return }
        await Server.themes.update(id, form)
        finish("Your changes are saved.")
      }
    >
      <div class="autosave"><drafts.Autosave name="changed theme"/></div>
      <OutlineFields outline={edit @draft}/>
      <footer>
        <button
          type="button"
          on.click={
            form.reset()
            router.push("/desk")
          }
        >
          "Cancel"
        </button>
        <button class="primary">"Save theme"</button>
      </footer>
    </form>
    <SaveDialog
      confirming={@confirming}
      on.reverse={reverse_items(edit @draft.theme.lists[value])}
    />
  </main>
}

// A date makes no difference to a preview.
const any_date = Date { year: 2000, month: 1, day: 1 }

view OutlineFields(edit outline: Draft<Outline>) {
  var seed = 0  // It's never saved, so no puzzle gets the sample's clues.
  live sample = @outline.value()
    .map(it => Recipe { date: any_date, theme: it.theme, difficulty: it.difficulty, seed: @seed })

  <div class="recipe">
    <div class="stack fields">
      <ThemeFields theme={edit @outline.theme}/>
      <DifficultyField difficulty={edit @outline.difficulty}/>
    </div>
    <PreviewPane recipe={@sample} is_sample={true} on.reshuffle={@seed = new_seed()}/>
  </div>
}
