// What a visitor sees.
import ./doodle { Doodle }
import ./sign_in { SignInForm }

pub view Welcome() {
  <main class="welcome">
    <div class="stack">
      <Doodle/>
      <h1>"One Deduction a Day"</h1>
      <p class="pitch">
        "Who owns the cat? Each day brings a logic puzzle with exactly one answer, and you never have to guess."
      </p>
      <p class="muted">"Stuck? Ask for a hint, and it picks up from the marks that you've made."</p>
    </div>
    <SignInForm/>
  </main>
}
