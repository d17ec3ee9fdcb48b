// The first screen.
import locale
import ../../src/catalog
import ./layout { Layout }

view HomeScreen() at "/" in Layout {
  live dates = await Server.catalog.list()

  <button on.click={Server.sign_out("/")}>"Sign out"</button>
  if @dates.is_empty() { <p class="empty">"There's no puzzle today"</p> }
  for date in @dates key date.day_number() { <p>{locale.date(date)}</p> }
}
