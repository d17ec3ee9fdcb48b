// The first screen: today's puzzle, the player's record, and the puzzles just before.
import icons { Icon }
import locale
import time { Date }
import /share/score_rows { Standing, standings_days }
import /src/account
import /src/catalog { Card, Status }
import /src/scores
import ./doodle { Doodle }
import ./layout { Shell }
import ./puzzle_cards { ListTags, PuzzleCards, StatusBadge }
import ./scoreboard { Scoreboard }

const earlier_count = 4

view HomeScreen() at "/" in Shell {
  live shelf = await Server.catalog.list(none)
  live standings = await Server.scores.standings()
  live todays = @shelf.cards.first_where(card => card.date == @shelf.today)
  live earlier = @shelf.cards.filter(card => card.date != @shelf.today)

  <main class="flow">
    <div class="card hero">
      <div class="stack">
        <p class="kicker">{locale.date(@shelf.today, :full)}</p>
        if @todays is some(card) { <TodaysPuzzle card={card}/> } else { <NoPuzzle/> }
      </div>
      <div class="wide-only"><Doodle/></div>
    </div>
    if @standings.first_where(row => row.is_me) is some(mine) {
      <Record standing={mine} players={@standings.size}/>
    }
    if @todays is not none { <TodaysScores date={@shelf.today}/> }
    if not @earlier.is_empty() {
      <section>
        <header><h2>"Earlier puzzles"</h2><a href="/puzzles">"See them all"</a></header>
        <PuzzleCards cards={@earlier[..min(@earlier.size, earlier_count)]}/>
      </section>
    }
  </main>
}

table invitation(status: Status) -> Str {
  :unplayed  => "Start solving"
  :started   => "Keep solving"
  :solved(_) => "See the solution"
}

view TodaysPuzzle(card: Card) {
  <h1>{card.theme.title}</h1>
  if not card.theme.story.is_empty() { <p class="muted story">{card.theme.story}</p> }
  <ListTags theme={card.theme}/>
  <div class="row start">
    <a class="button primary" href="/puzzles/{card.date}">
      {invitation(card.status)}<Icon name={icons.arrow_right}/>
    </a>
    if card.status is :solved(_) { <StatusBadge status={card.status}/> }
    <span class="muted">{puzzle_cards.summary(card)}</span>
  </div>
}

view NoPuzzle() {
  live is_editor = Server.account.is_staff()

  <h1>"There's no puzzle today"</h1>
  <p class="muted story">"The next one will appear here as soon as its day begins."</p>
  if @is_editor == true {
    <div class="start"><a class="button primary" href="/desk/new">"Set today's puzzle"</a></div>
  }
}

view Record(standing: Standing, players: Int) {
  <dl class="stats">
    <div><dt>"Your streak"</dt><dd>"{standing.streak}"</dd></div>
    <div><dt>"Solved in {standings_days} days"</dt><dd>"{standing.solved}"</dd></div>
    <div><dt>"Hints for those"</dt><dd>"{standing.hints}"</dd></div>
    <div><dt>"Your place"</dt><dd>"{standing.place} of {players}"</dd></div>
  </dl>
}

view TodaysScores(date: Date) {
  live results = Server.scores.for_puzzle(date)

  if @results is some(results) { <section><Scoreboard scores={results}/></section> }
}
