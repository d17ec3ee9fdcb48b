// What the server saves, and the rules that it follows. Rows are held in memory, and each change is
// synced to a log on disk before the reply is sent.
import time { Date }
import server/members
import server/private_rows { Private }
import server/saved_state
import server/store
import /share/difficulty { Difficulty }
import /share/theme { Theme }
import ./attempt { Attempt }
import ./logic/riddle { Riddle }
import ./roles { Role }
import ./rules

// A form shows the message that follows each `where`.
pub type UserName = Text
  where not it.is_blank() and it.char_count() <= 100, "Enter a name of up to 100 characters."

// A date that has a puzzle. `opens_at` is the midnight at which that date begins. If the puzzle
// came from the rotation, `stand_in` is its theme's id.
pub data Slot { editor_id: Text, opens_at: Moment, stand_in: Text? = none }

// The seed is kept so that rewording a puzzle doesn't give it new clues. A large table packs its
// rows into bytes unless they hold a Frozen, and unpacking a Riddle would solve it at every read.
pub data Puzzle { theme: Theme, difficulty: Difficulty, seed: Int, riddle: Frozen<Riddle> }
  where theme.shape() == riddle.shape

// What an editor keeps of a puzzle, to use again.
pub data KeptTheme { theme: Theme, difficulty: Difficulty } where theme.shape() is not none

// What there is to know of a theme without reading it. It has a place while it's in the rotation,
// and the lowest is at the front.
pub data Listing { place: Int? = none }

pub type Listings = store.Table<ThemeKey, Listing>

// A theme's editor, and its id.
pub type ThemeKey = (Text, Text)

// A line on a puzzle's scoreboard. It's all that others learn of an Attempt.
pub data Solve { hints: Int, wrong_answers: Int, at: Moment, is_late: Bool }

pub type State {
  // By user id. Show these to others, and not email addresses.
  pub names: store.Table<Text, UserName> = store.Table(),
  pub calendar: store.Table<Date, Slot> = store.Table(),
  pub puzzles: store.Table<Date, Private<Puzzle>> = store.Table(),  // Each is its editor's.

  // By date and player.
  pub attempts: store.Table<(Date, Text), Private<Attempt>> = store.Table(),
  pub solves: store.Table<(Date, Text), Solve> = store.Table(),

  // These two have the same keys. Only the first is ever walked, so that privacy.stet's proofs can
  // tell that a walk doesn't depend on anyone's words.
  pub listings: Listings = store.Table(),
  pub themes: store.Table<ThemeKey, Private<KeptTheme>> = store.Table(),

  // The date that the server last saw. A day only gets a stand-in as this moves on to it.
  pub today: Date? = none,
}

pub State is store.Tables

pub const database = saved_state.Database<State>.new()

// Users sign in with an email address that they've shown is theirs. Their session is in a cookie.
pub const store_options: saved_state.Options = saved_state.Options {
  members: members.Options {
    token_transport: :cookie,
    names: :confirmed_emails,
    // So that an admin who leaves can be removed by another. Any admin can then demote or disable
    // the rest.
    top_role: Role.admin.rank(),
  },
}

pub State is saved_state.Stored {
  keeps_members = true
  keeps_jobs = true
  staff_role = Role.editor.rank()  // The lowest rank for an export that takes `Staff`.

  // This runs after every change, whichever mutation, job or sign-up made it. If a rule is broken,
  // nothing is saved.
  fn rules(before: State, after: State, edit tx: saved_state.Tx) {
    // A new table won't compile until it's listed here.
    State {
      names,
      calendar: _,
      puzzles: _,
      attempts: _,
      solves,
      listings: _,
      themes: _,
      today: _,
    } = after

    only_own_name = names.all_changes(before.names, (member_id, _, _) => member_id == tx.user_id)
    kept_names = tx.keeps_rule(
      "only staff can set someone else's name",
      only_own_name or tx.role >= Role.editor.rank(),
    )
    proved require kept_names

    kept_ranks = tx.keeps_rule(
      "staff only name those whom they may disable",
      rules.names_go_by_rank(before, after, tx.members, tx.user_id, tx.role),
    )
    proved require kept_ranks

    kept_own_puzzles = tx.keeps_rule(
      "apart from stand-ins, only editors set puzzles, and each changes only their own",
      rules.editors_keep_to_their_own(before, after, tx.user_id, tx.role),
    )
    proved require kept_own_puzzles

    stand_ins_are_queued_themes = after.calendar.all_changes(before.calendar, (date, _, slot) => {
      slot?.stand_in is none or is_from_rotation(before, after, date)
    })

    kept_stand_ins = tx.keeps_rule(
      "a stand-in is a theme from the rotation, set by that theme's editor",
      stand_ins_are_queued_themes,
    )
    proved require kept_stand_ins

    kept_open_puzzles = tx.keeps_rule(
      "a puzzle never changes once it has opened",
      rules.open_puzzles_stay(before, after, tx.now),
    )
    proved require kept_open_puzzles

    kept_played_puzzles = tx.keeps_rule(
      "a puzzle never changes once anyone has played it",
      rules.played_puzzles_stay(before, after),
    )
    proved require kept_played_puzzles

    kept_own_themes = tx.keeps_rule(
      "only its editor adds, changes or deletes a theme",
      rules.themes_are_their_own(before, after, tx.user_id, tx.role),
    )
    proved require kept_own_themes

    kept_places = tx.keeps_rule(
      "a theme keeps its place in the rotation until it stands in, or its editor or an admin takes it out",
      rules.places_are_kept(before, after, tx.user_id, tx.role),
    )
    proved require kept_places

    kept_own_grids = tx.keeps_rule(
      "a grid is changed only by its player, once its puzzle has opened",
      rules.players_keep_to_their_own(before, after, tx.user_id, tx.now),
    )
    proved require kept_own_grids

    player = private_rows.read_as(tx.user_id)
    kept_hints = tx.keeps_rule(
      "each hint for new marks counts once, and nothing else changes that count",
      rules.all_attempt_changes(
        before,
        after,
        player,
        (_, was, now) => rules.hints_are_counted(was, now),
      ),
    )
    proved require kept_hints

    answers_are_counted = rules.all_attempt_changes(before, after, player, (date, was, now) => {
      riddle_on(after, date) is some(riddle) and rules.answers_are_counted(was, now, riddle)
    })

    kept_answers = tx.keeps_rule(
      "each new wrong answer counts once, and nothing else changes that count",
      answers_are_counted,
    )
    proved require kept_answers

    kept_solved = tx.keeps_rule(
      "a solved puzzle can't be played again",
      rules.all_attempt_changes(before, after, player, (_, was, _) => not was.is_solved)
        and solves.all_old_rows(before.solves, _ => false),
    )
    proved require kept_solved

    scores_are_earned = solves.all_changes(before.solves, (key, _, solve) => {
      riddle = riddle_on(after, key.0) else return false
      solve is some(score) and rules.is_earned(after, key, score, riddle, player)
    })

    kept_scores =
      tx.keeps_rule("a score takes the right answer, and shows what it cost", scores_are_earned)
    proved require kept_scores

    solvers_are_scored = rules.all_attempt_changes(before, after, player, (date, _, now) => {
      is_editor = after.calendar.get(date)?.editor_id == tx.user_id
      not now.is_solved or is_editor or solves.get((date, tx.user_id))?.at == tx.now
    })

    kept_solvers =
      tx.keeps_rule("whoever solves another's puzzle gets a score at once", solvers_are_scored)
    proved require kept_solvers
  }
}

// These open any puzzle or theme, so the claim in main.stet limits who may call them.
pub fn is_from_rotation(before: State, after: State, date: Date) -> Bool {
  key = rules.new_stand_in(before, after, date) else return false
  editor = private_rows.read_as(key.0)
  (some(stored_theme), some(stored_puzzle)) =
    (before.themes.get(key), after.puzzles.get(date)) else return false
  (some(kept), some(puzzle)) =
    (stored_theme.read(editor), stored_puzzle.read(editor)) else return false
  before.listings.get(key)?.place is not none
    and puzzle.theme == kept.theme
    and puzzle.difficulty == kept.difficulty
}

fn riddle_on(state: State, date: Date) -> Frozen<Riddle>? {
  stored = try state.puzzles.get(date)
  stored.read(private_rows.read_as(stored.owner))?.riddle
}
