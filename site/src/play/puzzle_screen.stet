// The screen on which a puzzle is played.
import locale
import time { Date }
import widgets/shortcuts
import /src/account
import /src/playing { Sheet }
import /src/scores
import ../layout { Shell }
import ../scoreboard { Scoreboard }
import ./answer_form { AnswerForm }
import ./clue_list { ClueList }
import ./grid_view { GridView }
import ./hint_panel { HintPanel }
import ./pencil { pencil }
import ./solved { Solved }
import ./tools { GridHelp, Toolbar }

view PuzzleScreen(date: Date) at "/puzzles/{date}" in Shell {
  live sheet = await Server.playing.sheet(date)
  live progress = await Server.playing.progress(date)
  live results = await Server.scores.for_puzzle(date)
  live marks = pencil(date, @progress.grid)
  var listener = shortcuts.Listener()

  <title>{@sheet.theme.title}</title>
  <main
    class="flow"
    on.keydown={
      if @progress.is_solved { return }
      match @listener.press(event, tools.commands) {
        some(:undo) => @marks.undo()
        some(:redo) => @marks.redo()
        none => {}
      }
    }
  >
    <Heading sheet={@sheet}/>
    <div class="desk">
      <div class="stack reading">
        <ClueList sheet={@sheet} progress={@progress}/>
        if not @progress.is_solved {
          <HintPanel
            sheet={@sheet}
            progress={@progress}
            grid={@marks.grid}
            on.apply={@marks.make(value)}
          />
        }
      </div>
      <div class="stack working">
        if @progress.is_solved {
          <Solved sheet={@sheet} progress={@progress}/>
        } else {
          <Toolbar marks={@marks}/>
          <GridView
            sheet={@sheet}
            grid={@marks.grid}
            advice={@progress.advice}
            on.mark={@marks.make([value])}
          />
          <GridHelp/>
          <AnswerForm
            sheet={@sheet}
            progress={@progress}
            grid={@marks.grid}
            on.mark={@marks.make(value)}
          />
        }
      </div>
    </div>
    <section><Scoreboard scores={@results}/></section>
  </main>
}

view Heading(sheet: Sheet) {
  <div class="stack heading">
    <p class="kicker">
      "{locale.date(sheet.date, :full)} · {sheet.difficulty.label} · Set by {sheet.editor}"
    </p>
    <h1>{sheet.theme.title}</h1>
    if not sheet.theme.story.is_empty() { <p class="muted">{sheet.theme.story}</p> }
    if sheet.is_own {
      <p class="alert">
        "You set this puzzle, so you can play it, but you'll stay off its scoreboard."
      </p>
      <KeepTheme date={sheet.date}/>
    }
  </div>
}

// Whoever set the puzzle may no longer be an editor.
view KeepTheme(date: Date) {
  live is_editor = Server.account.is_staff()

  if @is_editor == true {
    <div><a class="button small" href="/desk/puzzles/{date}/keep">"Keep this theme"</a></div>
  }
}
