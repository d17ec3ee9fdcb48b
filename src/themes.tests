import tasks
import server/scenarios { kill, start }
import ./desk { Recipe }
import ./main { play }
import ./testing/accounts { editor, joined, signed_in }
import ./testing/own_themes { delete_theme, retitle, themes_of, titles_of }
import ./testing/puzzles { vet_recipe }
import ./testing/sample_themes { auction, titled }

with scenarios

test "an editor adds, changes and deletes themes, whose titles needn't differ" {
  play(() => {
    ed = editor("ed")
    ids = [auction(), titled(" Auction "), titled("Bakery")].map(
      it => ed.send(Server.themes.add(it))
    )
    expect titles_of(ed) == ["Auction", "Auction", "Bakery"]
    retitle(ed, ids[1], "Sale")
    delete_theme(ed, ids[2])
    kill()
    start([])
    expect themes_of(ed).map(it => it.outline) == [auction(), titled("Sale")]
  })
}

test "a theme is refused in the same words as a puzzle" {
  play(() => {
    ed = editor("ed")
    id = ed.send(Server.themes.add(auction()))
    var bad = auction()
    match each(0..3) {
      0 => bad.theme.title = "t".repeat(61)
      1 => bad.theme.lists[1].items.truncate(3)
      else => bad.theme.lists[1].items[0] = "al"
    }

    _ = ed.send(Server.desk.schedule(Recipe { ..vet_recipe(2), theme: bad.theme })) catch refusal {
      expect ed.send(Server.themes.add(bad)) fails e and e.message == refusal.message
      expect ed.send(Server.themes.update(id, Edit.of(auction(), bad))) fails e
        and e.message == refusal.message
      expect themes_of(ed).map(it => it.outline) == [auction()]
      return
    }

    panic("the puzzle was accepted")
  })
}

test "nobody else can read, change or delete a theme" {
  play(() => {
    ed = editor("ed")
    id = ed.send(Server.themes.add(auction()))
    before = themes_of(ed)
    (flo, admin, ann) = (editor("flo"), signed_in("admin"), joined("ann"))
    for (other, status) in [(copy flo, 404), (copy admin, 404), (copy ann, 403)] {
      replies = [
        other.post_call(Server.themes.outline_of(id)),
        other.post_call(Server.themes.update(id, Edit.of(auction(), titled("Mine")))),
        other.post_call(Server.themes.delete(Seen.of(before[0]))),
      ]

      expect replies.all(reply => reply.status() == status)
    }

    expect themes_of(flo).is_empty() and themes_of(admin).is_empty() and themes_of(ed) == before
    expect themes_of(ann) fails e and e.kind is :forbidden
    expect ann.send(Server.themes.add(auction())) fails e and e.kind is :forbidden
  })
}

test "a screen that's out of date neither overwrites nor deletes a changed theme" {
  play(() => {
    ed = editor("ed")
    id = ed.send(Server.themes.add(auction()))
    seen = Seen.of(themes_of(ed)[0])
    retitle(ed, id, "Sale")
    expect ed.send(Server.themes.update(id, Edit.of(auction(), titled("Fair")))) fails _
    expect ed.send(Server.themes.delete(seen)) fails _
    expect titles_of(ed) == ["Sale"]
  })
}

test "of three themes that are sent at once for the hundredth place, one gets it" {
  set_time_limit(5m)
  play(() => {
    ed = editor("ed")
    ids = List.filled_by(99, number => ed.send(Server.themes.add(titled("{number}"))))
    simulate(only: [], () => {
      replies = tasks.map_index(3, _ => ed.post_call(Server.themes.add(auction())))
      expect replies.count(reply => reply.status() == 200) == 1
      expect replies.count(reply => reply.contains("You already have 100 themes.")) == 2
    })

    _ = editor("flo").send(Server.themes.add(auction()))
    retitle(ed, ids[0], "Sale")
    delete_theme(ed, ids[1])
    _ = ed.send(Server.themes.add(auction()))
    expect themes_of(ed).size == 100
  })
}
