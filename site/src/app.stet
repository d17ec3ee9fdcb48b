// The page. Each screen is a view with an address. To add one, write it in a file of its own and
// import that file here.
import calls { CallError }
import site
import /src/desk
import /src/themes
import ./layout { Layout }
import ./account_screen
import ./archive_screen
import ./desk/confirmation
import ./desk/desk_screen
import ./desk/puzzle_composer
import ./desk/theme_composer
import ./home_screen
import ./people_screen
import ./play/puzzle_screen
import ./reset_screens
import ./standings_screen
import ./welcome { Welcome }

// A draft of a puzzle or a theme is a secret, so it isn't left on a shared device.
const config = site.Config { erase_unsent_at_sign_out: true }

// No screen saves a puzzle or a theme without a yes to whatever its editor had to be asked.
claim before Server.desk.schedule(_) { confirmation.is_sure returned true }
claim before Server.desk.revise(_, _) { confirmation.is_sure returned true }
claim before Server.themes.add(_) { confirmation.is_sure returned true }
claim before Server.themes.update(_, _) { confirmation.is_sure returned true }

// This takes a screen's place if there's no such address, or if a query that the screen awaits is
// refused.
view ErrorPage(error: CallError) at else in Layout {
  // If a session has just ended, the layout is already offering a sign-in.
  if error.kind is :signed_out and not Server.session_ended {
    <Welcome/>
  } else {
    <main class="flow narrow">
      <h1>{error.message}</h1>
      <p><a href="/">"Go to today's puzzle"</a></p>
    </main>
  }
}
