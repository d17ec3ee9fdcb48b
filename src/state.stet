// What the server saves, and the list of rules that it follows. Rows are held in memory, and each
// change is synced to a log on disk before the reply is sent.
import time { Date }
import server/members
import server/private_rows { Private }
import server/saved_state
import server/store
import /share/difficulty { Difficulty }
import /share/theme { Theme }
import ./attempt { Attempt }
import ./logic/riddle { Riddle }
import ./roles { Role }
import ./rules

// A form shows the message that follows each `where`.
pub type UserName = Text
  where not it.is_blank() and it.char_count() <= 100, "Enter a name of up to 100 characters."

// A date that has a puzzle. `opens_at` is the midnight at which that date begins. If the puzzle
// came from the rotation, `stand_in` is its theme's id.
pub data Slot { editor_id: Text, opens_at: Moment, stand_in: Text? = none }

// The seed is kept so that rewording a puzzle doesn't give it new clues. A large table packs its
// rows into bytes unless they hold a Frozen, and unpacking a Riddle would solve it at every read.
pub data Puzzle { theme: Theme, difficulty: Difficulty, seed: Int, riddle: Frozen<Riddle> }
  where theme.shape() == riddle.shape

// What an editor keeps of a puzzle, to use again.
pub data KeptTheme { theme: Theme, difficulty: Difficulty } where theme.shape() is not none

// What there is to know of a theme without reading it. It has a place while it's in the rotation,
// and the lowest is at the front.
pub data Listing { place: Int? = none }

pub type Listings = store.Table<ThemeKey, Listing>

// A theme's editor, and its id.
pub type ThemeKey = (Text, Text)

// A line on a puzzle's scoreboard. It's all that others learn of an Attempt.
pub data Solve { hints: Int, wrong_answers: Int, at: Moment, is_late: Bool }

pub type State {
  // By user id. Show these to others, and not email addresses.
  pub names: store.Table<Text, UserName> = store.Table(),
  pub calendar: store.Table<Date, Slot> = store.Table(),
  pub puzzles: store.Table<Date, Private<Puzzle>> = store.Table(),  // Each is its editor's.

  // By date and player.
  pub attempts: store.Table<(Date, Text), Private<Attempt>> = store.Table(),
  pub solves: store.Table<(Date, Text), Solve> = store.Table(),

  // These two have the same keys. Only the first is ever walked, so that privacy.stet's proofs can
  // tell that a walk doesn't depend on anyone's words.
  pub listings: Listings = store.Table(),
  pub themes: store.Table<ThemeKey, Private<KeptTheme>> = store.Table(),

  // The date that the server last saw. A day only gets a stand-in as this moves on to it.
  pub today: Date? = none,
}

pub State is store.Tables

pub const database = saved_state.Database<State>.new()

// Users sign in with an email address that they've shown is theirs. Their session is in a cookie.
pub const store_options: saved_state.Options = saved_state.Options {
  members: members.Options {
    token_transport: :cookie,
    names: :confirmed_emails,
    // So that an admin who leaves can be removed by another. Any admin can then demote or disable
    // the rest.
    top_role: Role.admin.rank(),
  },
}

pub State is saved_state.Stored {
  keeps_members = true
  keeps_jobs = true
  staff_role = Role.editor.rank()  // The lowest rank for an export that takes `Staff`.

  // Every rule is listed here, and rules.stet says what each one means. This runs after every
  // change, whichever mutation, job or sign-up made it, and if a rule is broken, nothing is saved.
  // Each `proved require`, which has to be in this function, proves that no change breaks its rule.
  fn rules(before: State, after: State, edit tx: saved_state.Tx) {
    // A new table won't compile until it's listed here.
    State {
      names: _,
      calendar: _,
      puzzles: _,
      attempts: _,
      solves: _,
      listings: _,
      themes: _,
      today: _,
    } = after

    kept_names = tx.keeps_rule(
      "only staff can set someone else's name",
      rules.only_staff_name_others(before, after, tx.user_id, tx.role),
    )
    proved require kept_names

    kept_ranks = tx.keeps_rule(
      "staff only name those whom they may disable",
      rules.names_go_by_rank(before, after, tx.members, tx.user_id, tx.role),
    )
    proved require kept_ranks

    kept_own_puzzles = tx.keeps_rule(
      "apart from stand-ins, only editors set puzzles, and each changes only their own",
      rules.editors_keep_to_their_own(before, after, tx.user_id, tx.role),
    )
    proved require kept_own_puzzles

    kept_stand_ins = tx.keeps_rule(
      "a stand-in is a theme from the rotation, set by that theme's editor",
      rules.stand_ins_are_queued_themes(before, after),
    )
    proved require kept_stand_ins

    kept_open_puzzles = tx.keeps_rule(
      "a puzzle never changes once it has opened",
      rules.open_puzzles_stay(before, after, tx.now),
    )
    proved require kept_open_puzzles

    kept_played_puzzles = tx.keeps_rule(
      "a puzzle never changes once anyone has played it",
      rules.played_puzzles_stay(before, after),
    )
    proved require kept_played_puzzles

    kept_own_themes = tx.keeps_rule(
      "only its editor adds, changes or deletes a theme",
      rules.themes_are_their_own(before, after, tx.user_id, tx.role),
    )
    proved require kept_own_themes

    kept_places = tx.keeps_rule(
      "a theme keeps its place in the rotation until it stands in, or its editor or an admin takes it out",
      rules.places_are_kept(before, after, tx.user_id, tx.role),
    )
    proved require kept_places

    kept_own_grids = tx.keeps_rule(
      "a grid is changed only by its player, once its puzzle has opened",
      rules.players_keep_to_their_own(before, after, tx.user_id, tx.now),
    )
    proved require kept_own_grids

    kept_hints = tx.keeps_rule(
      "each hint for new marks counts once, and nothing else changes that count",
      rules.all_hints_are_counted(before, after, tx.user_id),
    )
    proved require kept_hints

    kept_answers = tx.keeps_rule(
      "each new wrong answer counts once, and nothing else changes that count",
      rules.all_answers_are_counted(before, after, tx.user_id),
    )
    proved require kept_answers

    kept_solved = tx.keeps_rule(
      "a solved puzzle can't be played again",
      rules.solves_are_final(before, after, tx.user_id),
    )
    proved require kept_solved

    kept_scores = tx.keeps_rule(
      "a score takes the right answer, and shows what it cost",
      rules.scores_are_earned(before, after, tx.user_id),
    )
    proved require kept_scores

    kept_solvers = tx.keeps_rule(
      "whoever solves another's puzzle gets a score at once",
      rules.solvers_are_scored(before, after, tx.user_id, tx.now),
    )
    proved require kept_solvers
  }
}
