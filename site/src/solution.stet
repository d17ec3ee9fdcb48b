// A puzzle's answer and how to reach it, for those who have solved it and for its editor.
import /share/matching { Matching }
import /share/theme { Theme }

pub view AnswerList(theme: Theme, answer: Matching) {
  shape = theme.shape() else return

  <ul class="list solution" style.--lists="{shape.lists}">
    for owner in shape.items_in(0) key owner.index {
      <li>
        <b>{theme.name_of(owner)}</b>
        for list in 1..shape.lists {
          item = answer.partner(shape, owner, list) else continue
          " "
          <span class="list-{list}">{theme.name_of(item)}</span>
        }
      </li>
    }
  </ul>
}

pub view Walkthrough(steps: [Text]) {
  <details>
    <summary>"One way to solve it, in {steps.size} steps"</summary>
    <ol class="walkthrough">
      for index, step in steps key index { <li>{step}</li> }
    </ol>
  </details>
}
