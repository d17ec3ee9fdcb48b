// What staff see of the rotation, and do to it. It's one queue, for all editors, of the themes that
// can stand in on a day with no puzzle.
import calls
import fields
import server/backend { ServerZone, Staff, Tx }
import server/members { Members }
import ./access
import ./account
import ./queue
import ./stand_ins
import ./state { State, ThemeKey, database }

// A theme in the queue. Only its own editor is told the title.
pub data Turn {
  key id: Text,
  editor_id: Text,
  editor: Text,
  title: Text?,
  is_passed_over: Bool,
  may_take_out: Bool,
}

pub Turn is fields.Fields

// A query that takes `db` can't see the accounts.
export query list(editor: Staff) -> List<Turn> {
  turns(editor, database.state(), database.members())
}

// Front first.
pub fn turns(editor: Staff, db: State, accounts: Members) -> List<Turn> {
  queue.in_order(db.listings).map(key => turn(editor, db, accounts, key))
}

fn turn(editor: Staff, db: State, accounts: Members, key: ThemeKey) -> Turn {
  (editor_id, id) = key
  Turn {
    id,
    editor_id,
    editor: account.name_of(db, editor_id),
    title: access.theme_if_own(db, editor, key)?.theme.title,
    is_passed_over: not access.may_stand_in(accounts, editor_id),
    may_take_out: access.may_take_out(editor.id, editor.role, editor_id),
  }
}

// A theme that's already there keeps its place.
export mutation put_in(editor: Staff, edit db: State, edit tx: Tx, zone: ServerZone, id: Text) {
  stand_ins.begin_day(edit db, edit tx, zone)
  _ = access.own_theme(db, editor, id)
  key = (tx.user_id, id)
  if db.listings.get(key) is some(listing) and listing.place is none {
    queue.send_to_back(edit db.listings, key)
  }
}

export mutation take_out(
  _editor: Staff,
  edit db: State,
  edit tx: Tx,
  zone: ServerZone,
  editor_id: Text,
  id: Text,
) {
  stand_ins.begin_day(edit db, edit tx, zone)
  if not access.may_take_out(tx.user_id, tx.role, editor_id) {
    fail calls.forbidden("That's another editor's theme.")
  }

  if not db.listings.update((editor_id, id), listing => { listing.place = none }) {
    fail calls.not_found("That theme has been deleted.")
  }
}
