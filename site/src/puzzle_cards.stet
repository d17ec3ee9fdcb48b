// Links to puzzles, which show how far the player has got.
import locale
import /share/theme { Theme }
import /src/catalog { Card, Status }

pub view PuzzleCards(cards: [Card]) {
  <div class="cards">
    for card in cards {
      <a class="card stack" href="/puzzles/{card.date}">
        <span class="kicker">
          "{locale.date(card.date, :short_weekday)}, {locale.date(card.date)}"
        </span>
        <h3>{card.theme.title}</h3>
        <small class="muted">{summary(card)}</small>
        <StatusBadge status={card.status}/>
      </a>
    }
  </div>
}

pub fn summary(card: Card) -> Text {
  "{card.difficulty.label} · {card.solvers.with_noun("solver", "solvers")}"
}

pub view StatusBadge(status: Status) {
  match status {
    :unplayed => <span class="badge">"Not started"</span>
    :started => <span class="badge warning">"In progress"</span>
    :solved(0) => <span class="badge success">"Solved without hints"</span>
    :solved(hints) => <span class="badge success">
      "Solved with {hints.with_noun("hint", "hints")}"
    </span>
  }
}

// Shows what there is to match, as in "4 Neighbors, 4 Pets, 4 Doors".
pub view ListTags(theme: Theme) {
  <div class="row tags">
    for position, list in theme.lists key position {
      <span class="tag list-{position}">"{list.items.size} {list.name}"</span>
    }
  </div>
}
