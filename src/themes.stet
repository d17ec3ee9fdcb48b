// Each editor's own themes, which are kept to be used again.
import calls { Edit, Seen }
import server/backend { ServerZone, Staff, Tx }
import server/private_rows { Private }
import /share/difficulty { Difficulty }
import /share/theme { Theme }
import ./access
import ./proofreading { proofread }
import ./stand_ins
import ./state { KeptTheme, Listing, State }

const max_themes = 100

// A puzzle's recipe, without a date or a seed.
pub data Outline { theme: Theme, difficulty: Difficulty }

pub data OwnTheme { key id: Text, editor_id: Text, outline: Outline, is_in_rotation: Bool }

export query list(editor: Staff, db: State) -> List<OwnTheme> {
  db.listings.all().under(editor.id).keys().map(key => {
    OwnTheme(editor, db, key.1) catch _ { panic("only their own themes are listed") }
  })
}

fn OwnTheme.new(editor: Staff, db: State, id: Str) -> OwnTheme {
  is_in_rotation = db.listings.get((editor.id, id))?.place is not none
  OwnTheme { id, editor_id: editor.id, outline: outline_of(editor, db, id), is_in_rotation }
}

export query outline_of(editor: Staff, db: State, id: Text) -> Outline {
  KeptTheme { theme, difficulty } = access.own_theme(db, editor, id)
  Outline { theme, difficulty }
}

// Returns the new theme's id.
export mutation add(_editor: Staff, edit db: State, edit tx: Tx, outline: Outline) -> Text {
  claim if succeeds { (old db).themes.count_under(tx.user_id) < 100 }

  if db.themes.count_under(tx.user_id) >= max_themes {
    fail calls.invalid("You already have {max_themes} themes. Delete one to make room.")
  }

  id = tx.new_id()
  _ = save(edit db, tx, id, outline)
  db.listings.put((tx.user_id, id), Listing {})
  id
}

export mutation update(
  editor: Staff,
  edit db: State,
  edit tx: Tx,
  zone: ServerZone,
  id: Text,
  change: Edit<Outline>,
) -> Outline {
  claim stand_ins.has_same_puzzles(old db, db)

  stand_ins.begin_day(edit db, edit tx, zone)
  outline = change.over(outline_of(editor, db, id))
  save(edit db, tx, id, outline)
}

export mutation delete(
  editor: Staff,
  edit db: State,
  edit tx: Tx,
  zone: ServerZone,
  seen: Seen<OwnTheme>,
) {
  claim stand_ins.has_same_puzzles(old db, db)
  claim if succeeds { not db.listings.has((tx.user_id, seen.value.id)) }

  stand_ins.begin_day(edit db, edit tx, zone)
  id = seen.value.id
  seen.check_unchanged(OwnTheme(editor, db, id))
  db.listings.remove((tx.user_id, id))
  db.themes.remove((tx.user_id, id))
}

fn save(edit db: State, tx: Tx, id: Str, typed: Outline) -> Outline {
  claim if succeeds { proofreading.is_positive(result.theme) }
  claim if succeeds {
    db.themes.row((tx.user_id, id))
      == Private(tx.user_id, KeptTheme { theme: result.theme, difficulty: result.difficulty })
  }

  (theme, difficulty) = (proofread(typed.theme), typed.difficulty)
  db.themes.put((tx.user_id, id), Private(tx.user_id, KeptTheme { theme, difficulty }))
  Outline { theme, difficulty }
}
