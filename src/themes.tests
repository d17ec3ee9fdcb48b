import tasks
import server/scenarios { TestClient, kill, start }
import /share/theme { ThemeList }
import ./desk { Recipe }
import ./main { play }
import ./testing/accounts { editor, joined, signed_in }
import ./testing/own_themes { delete_theme, retitle, themes_of, titles_of }
import ./testing/puzzles { vet_recipe }
import ./testing/sample_themes { auction, negative_refusal, titled, vet_theme }

with scenarios

test "an editor adds, changes and deletes themes, whose titles needn't differ" {
  play(() => {
    ed = editor("ed")
    ids = [auction(), titled(" Auction "), titled("Bakery")].map(
      it => ed.send(Server.themes.add(it))
    )
    expect titles_of(ed) == ["Auction", "Auction", "Bakery"]
    retitle(ed, ids[1], "Sale")
    delete_theme(ed, ids[2])
    kill()
    start([])
    expect themes_of(ed).map(it => it.outline) == [auction(), titled("Sale")]
  })
}

test "a theme is refused in the same words as a puzzle" {
  play(() => {
    ed = editor("ed")
    id = ed.send(Server.themes.add(auction()))
    var bad = auction()
    match each(0..3) {
      0 => bad.theme.title = "t".repeat(61)
      1 => bad.theme.lists[1].items.truncate(3)
      else => bad.theme.lists[1].items[0] = "al"
    }

    _ = ed.send(Server.desk.schedule(Recipe { ..vet_recipe(2), theme: bad.theme })) catch refusal {
      expect ed.send(Server.themes.add(bad)) fails e and e.message == refusal.message
      expect ed.send(Server.themes.update(id, Edit.of(auction(), bad))) fails e
        and e.message == refusal.message
      expect themes_of(ed).map(it => it.outline) == [auction()]
      return
    }

    panic("the puzzle was accepted")
  })
}

// Fails unless the lists get the same reply as a puzzle and as a theme.
fn verdict_on(ed: TestClient, pets: ThemeList, times: ThemeList) -> Text {
  theme = Theme { ..vet_theme, lists: [vet_theme.lists[0], pets, times] }
  outline = Outline { theme, difficulty: :medium }
  ed.send(Server.desk.schedule(Recipe { ..vet_recipe(2), theme })) catch refusal {
    expect ed.send(Server.themes.add(outline)) fails e and e.message == refusal.message
    return refusal.message
  }

  _ = ed.send(Server.themes.add(outline))
  "accepted"
}

test "a puzzle and a theme have the same limit on wordings, and the same rule on lists' names" {
  play(() => {
    ed = editor("ed")
    pets = ThemeList { ..vet_theme.lists[1], phrase: "owns the _ ".pad_end(40, 'w') }
    times = ThemeList { ..vet_theme.lists[2], comparison: "comes before ".pad_end(40, 'w') }
    expect verdict_on(ed, ThemeList { ..pets, phrase: pets.phrase + "w" }, times)
      == "Keep each wording for “Pets” to 40 characters."
    expect verdict_on(ed, pets, ThemeList { ..times, comparison: times.comparison + "w" })
      == "Keep each wording for “Times” to 40 characters."

    twin = ThemeList { ..times, name: "PETS" }
    expect verdict_on(ed, pets, twin) == "“PETS” is there twice. Each list needs its own name."
    expect verdict_on(ed, ThemeList { ..pets, phrase: "never owns the _" }, twin)
      == negative_refusal("Pets", "never")
    expect verdict_on(ed, pets, times) == "accepted"
  })
}

test "nobody else can read, change or delete a theme" {
  play(() => {
    ed = editor("ed")
    id = ed.send(Server.themes.add(auction()))
    before = themes_of(ed)
    (flo, admin, ann) = (editor("flo"), signed_in("admin"), joined("ann"))
    for (other, status) in [(copy flo, 404), (copy admin, 404), (copy ann, 403)] {
      replies = [
        other.post_call(Server.themes.outline_of(id)),
        other.post_call(Server.themes.update(id, Edit.of(auction(), titled("Mine")))),
        other.post_call(Server.themes.delete(Seen.of(before[0]))),
      ]

      expect replies.all(reply => reply.status() == status)
    }

    expect themes_of(flo).is_empty() and themes_of(admin).is_empty() and themes_of(ed) == before
    expect themes_of(ann) fails e and e.kind is :forbidden
    expect ann.send(Server.themes.add(auction())) fails e and e.kind is :forbidden
  })
}

test "a screen that's out of date neither overwrites nor deletes a changed theme" {
  play(() => {
    ed = editor("ed")
    id = ed.send(Server.themes.add(auction()))
    seen = Seen.of(themes_of(ed)[0])
    retitle(ed, id, "Sale")
    expect ed.send(Server.themes.update(id, Edit.of(auction(), titled("Fair")))) fails _
    expect ed.send(Server.themes.delete(seen)) fails _
    expect titles_of(ed) == ["Sale"]
  })
}

test "of three themes that are sent at once for the hundredth place, one gets it" {
  set_time_limit(5m)
  play(() => {
    ed = editor("ed")
    ids = List.filled_by(99, number => ed.send(Server.themes.add(titled("{number}"))))
    simulate(only: [], () => {
      replies = tasks.map_index(3, _ => ed.post_call(Server.themes.add(auction())))
      expect replies.count(reply => reply.status() == 200) == 1
      expect replies.count(reply => reply.contains("You already have 100 themes.")) == 2
    })

    _ = editor("flo").send(Server.themes.add(auction()))
    retitle(ed, ids[0], "Sale")
    delete_theme(ed, ids[1])
    _ = ed.send(Server.themes.add(auction()))
    expect themes_of(ed).size == 100
  })
}
