// Proves that no reply gives away another's grid or theme, or a puzzle before its date. Each proof
// makes a call, changes the secret, and makes the call again. Nothing runs this code.
import time { Date }
import server/backend { Now, ServerZone, Staff, Tx, User }
import server/members { Members }
import server/private_rows { Private }
import /share/grid { Change }
import /share/matching { Matching }
import /share/score_rows { Score, Standing }
import ./attempt { Attempt }
import ./catalog { Shelf }
import ./desk { Recipe, Schedule }
import ./playing { Progress, Sheet }
import ./rotation { Turn }
import ./scores
import ./state { KeptTheme, Puzzle, State }
import ./themes { Outline, OwnTheme }

// Every query that reads puzzles, grids or scores. Add a case for each new one.
pub type Query =
  | sheet(date: Date)
  | progress(date: Date)
  | walkthrough(date: Date)
  | shelf(before: Date?)
  | scoreboard(date: Date)
  | standings

pub type DeskQuery =
  | upcoming
  | recipe(date: Date)
  | themes
  | outline(id: Text)
  | rotation(accounts: Members)

// Every mutation that a player makes to a puzzle.
pub type Move =
  | mark(changes: List<Change>)
  | strike(clue: Int, is_struck: Bool)
  | take_hint
  | submit(answer: Matching)

type Reply =
  | sheet(Sheet)
  | progress(Progress)
  | walkthrough(List<Text>)
  | shelf(Shelf)
  | scoreboard(List<Score>)
  | standings(List<Standing>)
  | upcoming(Schedule)
  | recipe(Recipe)
  | themes(List<OwnTheme>)
  | outline(Outline)
  | rotation(List<Turn>)

type Outcome<T, E> = replied(T) | refused(E)

pub type Secret =
  | attempt(date: Date, player_id: Text, attempt: Attempt)
  | puzzle(date: Date, puzzle: Puzzle)
  | theme(editor_id: Text, id: Text, theme: KeptTheme)

pub fn no_query_tells(
  edit db: State,
  user: User,
  now: Now,
  zone: ServerZone,
  query: Query,
  secret: Secret,
) -> ProofOnly<Bool> fails nothing {
  claim result

  if not is_kept_from(db, user.id, now, zone, secret) { return proof_only(true) }
  before = outcome(() => reply_to(db, user, now, zone, query))
  plant(edit db, secret)
  after = outcome(() => reply_to(db, user, now, zone, query))
  proof_only(identical(before, after))
}

pub fn no_desk_query_tells(
  edit db: State,
  editor: Staff,
  now: Now,
  zone: ServerZone,
  query: DeskQuery,
  secret: Secret,
) -> ProofOnly<Bool> fails nothing {
  claim result

  if not is_kept_from(db, User.of_staff(editor).id, now, zone, secret) { return proof_only(true) }
  before = outcome(() => desk_reply_to(db, editor, now, zone, query))
  plant(edit db, secret)
  after = outcome(() => desk_reply_to(db, editor, now, zone, query))
  proof_only(identical(before, after))
}

// A move is refused in the same words, or else saves the same attempt and the same score.
pub fn no_move_tells(
  edit db: State,
  user: User,
  edit tx: Tx,
  zone: ServerZone,
  date: Date,
  move: Move,
  secret: Secret,
) -> ProofOnly<Bool> fails nothing {
  claim result

  if not is_kept_from(db, user.id, tx.now, zone, secret) { return proof_only(true) }
  var other_db = copy db

  // allow(lost-edit): the copy is only compared.
  plant(edit other_db, secret)
  before = outcome(() => make_move(edit db, user, edit tx, zone, date, move))
  after = outcome(() => make_move(edit other_db, user, edit tx, zone, date, move))
  key = (date, user.id)
  proof_only(
    identical(before, after)
      and identical(db.attempts.row(key), other_db.attempts.row(key))
      and identical(db.solves.row(key), other_db.solves.row(key))
  )
}

// This doesn't ask access.stet, or a slip there would change the rule along with the code.
fn is_kept_from(db: State, user_id: Str, now: Moment, zone: ServerZone, secret: Secret) -> Bool {
  match secret {
    :attempt(_, player_id, _) => player_id != user_id
    :puzzle(date, _) => db.calendar.get(date) is some(slot)
      and (zone.to_local(now).date < date or now < slot.opens_at)
      and db.puzzles.get(date)?.owner != user_id
    :theme(editor_id, _, _) => editor_id != user_id
  }
}

fn plant(edit db: State, secret: Secret) {
  match secret {
    :attempt(date, player_id, attempt) =>
      db.attempts.put((date, player_id), Private(player_id, attempt))
    :puzzle(date, puzzle) => if db.puzzles.get(date) is some(stored) {
      db.puzzles.put(date, Private(stored.owner, puzzle))
    }
    :theme(editor_id, id, theme) => if db.themes.has((editor_id, id)) {
      db.themes.put((editor_id, id), Private(editor_id, theme))
    }
  }
}

fn reply_to(db: State, user: User, now: Now, zone: ServerZone, query: Query) -> Reply {
  match query {
    :sheet(date) => :sheet(playing.sheet(user, db, now, zone, date))
    :progress(date) => :progress(playing.progress(user, db, now, zone, date))
    :walkthrough(date) => :walkthrough(playing.walkthrough(user, db, now, zone, date))
    :shelf(before) => :shelf(catalog.list(user, db, now, zone, before))
    :scoreboard(date) => :scoreboard(scores.for_puzzle(user, db, date))
    :standings => :standings(scores.standings(user, db, now, zone))
  }
}

fn desk_reply_to(db: State, editor: Staff, now: Now, zone: ServerZone, query: DeskQuery) -> Reply {
  match query {
    :upcoming => :upcoming(desk.upcoming(editor, db, now, zone))
    :recipe(date) => :recipe(desk.recipe_for(editor, db, date))
    :themes => :themes(themes.list(editor, db))
    :outline(id) => :outline(themes.outline_of(editor, db, id))
    :rotation(accounts) => :rotation(rotation.turns(editor, db, accounts))
  }
}

fn make_move(edit db: State, user: User, edit tx: Tx, zone: ServerZone, date: Date, move: Move) {
  match move {
    :mark(changes) => playing.mark(user, edit db, edit tx, zone, date, changes)
    :strike(clue, is_struck) =>
      playing.strike_clue(user, edit db, edit tx, zone, date, clue, is_struck)
    :take_hint => playing.take_hint(user, edit db, edit tx, zone, date)
    :submit(answer) => playing.submit(user, edit db, edit tx, zone, date, answer)
  }
}

fn outcome<T, E>(call: fn() -> T fails E) -> Outcome<T, E> {
  :replied(call() catch refusal { return :refused(refusal) })
}
