// Keeping themes in a scene, and putting them in the rotation, by calling the server.
import calls { Edit, Seen }
import server/scenarios { TestClient }
import /share/theme { Theme }
import ../rotation
import ../themes { Outline, OwnTheme }
import ./accounts { invited, signed_in }
import ./sample_themes { auction, titled }

pub fn themes_of(editor: TestClient) -> List<OwnTheme> { editor.send(Server.themes.list()) }

pub fn titles_of(editor: TestClient) -> List<Text> {
  themes_of(editor).map(it => it.outline.theme.title)
}

pub fn retitle(editor: TestClient, id: Str, title: Str) {
  was = editor.send(Server.themes.outline_of(id))
  now = Outline { ..was, theme: Theme { ..was.theme, title } }
  _ = editor.send(Server.themes.update(id, Edit.of(was, now)))
}

pub fn delete_theme(editor: TestClient, id: Str) {
  shown = themes_of(editor).first_where(it => it.id == id) else panic("not their theme")
  editor.send(Server.themes.delete(Seen.of(shown)))
}

// Two editors, with their accounts' ids and their themes' ids.
pub data Office {
  ed: TestClient,
  flo: TestClient,
  admin: TestClient,
  ed_id: Text,
  flo_id: Text,
  auction: Text,
  bakery: Text,
  circus: Text,
}

// Ed's Auction, Ed's Bakery and Flo's Circus. They aren't saved in that order.
pub fn usual_queue() -> Office {
  ((ed, ed_id), (flo, flo_id)) = (invited("ed", :editor), invited("flo", :editor))
  circus = flo.send(Server.themes.add(titled("Circus")))
  bakery = ed.send(Server.themes.add(titled("Bakery")))
  auction_id = ed.send(Server.themes.add(auction()))
  for id in [copy auction_id, copy bakery] { ed.send(Server.rotation.put_in(id)) }
  flo.send(Server.rotation.put_in(circus))
  Office { ed, flo, admin: signed_in("admin"), ed_id, flo_id, auction: auction_id, bakery, circus }
}

// Each theme's title, or else its editor's name.
pub fn queue_seen_by(staff: TestClient) -> List<Text> {
  staff.send(Server.rotation.list()).map(it => it.title else it.editor)
}
