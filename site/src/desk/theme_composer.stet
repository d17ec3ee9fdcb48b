// The screens on which an editor adds a theme, or changes one.
import drafts
import editing { Draft }
import time { Date }
import /share/seeds { new_seed }
import /src/desk { Recipe }
import /src/themes { Outline, OwnTheme }
import ../layout { Shell }
import ./composer { Composer, FieldsAndPreview, return_to_desk }
import ./confirmation { confirmation, is_sure }
import ./preview_pane { PreviewPane }
import ./theme_fields { DifficultyField, ThemeFields, blank_theme }

view NewThemeScreen() at "/desk/themes/new" in Shell {
  live own = await Server.themes.list()

  <NewTheme start={Outline { theme: blank_theme(), difficulty: :medium }} own={@own}/>
}

view KeepThemeScreen(date: Date) at "/desk/puzzles/{date}/keep" in Shell {
  live own = await Server.themes.list()
  live puzzle = await Server.desk.recipe_for(date)

  <NewTheme start={Outline { theme: @puzzle.theme, difficulty: @puzzle.difficulty }} own={@own}/>
}

view NewTheme(start: Outline, own: List<OwnTheme>) {
  var draft = Draft<Outline>.blank().preset((edit new) => new.set(start))
  live confirming = confirmation(@draft.theme.value(), own)

  <title>"New theme"</title>
  <Composer
    edits={edit @draft}
    key={1}
    theme={edit @draft.theme}
    confirming={@confirming}
    save_label="Save theme"
    on.submit={
      if not await is_sure(@confirming) { return }
      _ = await Server.themes.add(form)
      form.reset()
      return_to_desk("The theme is saved.")
    }
  >
    view heading() { <h1>"New theme"</h1> }
    view fields() { <OutlineFields outline={edit @draft}/> }
    <drafts.Autosave name="new theme"/>
  </Composer>
}

view ChangeThemeScreen(id: Text) at "/desk/themes/{id}" in Shell {
  live own = await Server.themes.list()
  live saved = await Server.themes.outline_of(id)
  var draft = Draft.of(@saved)
  live confirming = confirmation(@draft.theme.value(), @own)

  <title>"Change a theme"</title>
  <Composer
    edits={edit @draft}
    key={id}
    theme={edit @draft.theme}
    confirming={@confirming}
    save_label="Save theme"
    on.submit={
      if not await is_sure(@confirming) { return }
      await Server.themes.update(id, form)
      return_to_desk("Your changes are saved.")
    }
  >
    view heading() {
      <hgroup>
        <h1>"Change a theme"</h1>
        <p>"Puzzles that were made from it stay as they are."</p>
      </hgroup>
    }
    view fields() { <OutlineFields outline={edit @draft}/> }
    <drafts.Autosave name="changed theme"/>
  </Composer>
}

// A date makes no difference to a preview.
const any_date = Date { year: 2000, month: 1, day: 1 }

view OutlineFields(edit outline: Draft<Outline>) {
  var seed = 0  // It's never saved, so no puzzle gets the sample's clues.
  live sample = @outline.value()
    .map(it => Recipe { date: any_date, theme: it.theme, difficulty: it.difficulty, seed: @seed })

  <FieldsAndPreview>
    <ThemeFields theme={edit @outline.theme}/>
    <DifficultyField difficulty={edit @outline.difficulty}/>
    view preview() {
      <PreviewPane recipe={@sample} is_sample={true} on.reshuffle={@seed = new_seed()}/>
    }
  </FieldsAndPreview>
}
