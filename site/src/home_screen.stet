// The first screen.
import locale
import ../../src/catalog
import ./layout { Shell }

view HomeScreen() at "/" in Shell {
  live dates = await Server.catalog.list()

  <main class="flow">
    if @dates.is_empty() { <p class="empty">"There's no puzzle today"</p> }
    for date in @dates key date.day_number() { <p>{locale.date(date)}</p> }
  </main>
}
