// Every puzzle that has opened.
import time { Date }
import /src/catalog
import ./layout { Shell }
import ./puzzle_cards { PuzzleCards }

view ArchiveScreen(before: Date? = none) at "/puzzles" in Shell {
  live shelf = await Server.catalog.list(before)

  <title>"All puzzles"</title>
  <main class="flow">
    <hgroup>
      <h1>"All puzzles"</h1>
      <p>
        "Missed a day? Every puzzle stays open, though only solving it on the day adds to your streak."
      </p>
    </hgroup>
    if @shelf.cards.is_empty() { <p class="empty">"There are no puzzles here yet."</p> }
    <PuzzleCards cards={@shelf.cards}/>
    <div class="row">
      if before is not none { <a href="/puzzles">"Newest puzzles"</a> }
      if @shelf.older is some(date) {
        <a href="/puzzles?before={date}" class="end">"Older puzzles"</a>
      }
    </div>
  </main>
}
