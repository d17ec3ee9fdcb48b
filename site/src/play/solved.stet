// Takes the grid's place once the puzzle is solved.
import icons { Icon }
import /src/playing { Progress, Sheet }
import ../solution { AnswerList, Walkthrough }

pub view Solved(sheet: Sheet, progress: Progress) {
  var steps = List<Text>()

  // The steps never change, so they're fetched once and aren't followed.
  task fetch_steps {
    restart on sheet.date

    @steps = await Server.playing.walkthrough(sheet.date)
  }

  <div class="verdict" role="status" tabindex="-1" autofocus>
    <span class="stamp"><Icon name={icons.check}/></span>
    <div>
      <h2>"Solved!"</h2>
      <p>{summary(progress.hints, progress.wrong_answers)}</p>
    </div>
  </div>
  if progress.last_answer is some(answer) { <AnswerList theme={sheet.theme} answer={answer}/> }
  if not @steps.is_empty() { <Walkthrough steps={@steps}/> }
}

fn summary(hints: Int, wrong_answers: Int) -> Text {
  help: Text = if hints == 0 { "no hints" } else { hints.with_noun("hint", "hints") }
  if wrong_answers == 0 { return "You got it on the first try, with {help}." }
  "You got it with {help}, after {wrong_answers.with_noun("wrong answer", "wrong answers")}."
}
