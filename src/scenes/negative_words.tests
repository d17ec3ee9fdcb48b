// A wording with a "not" in it would give clues that mislead, so it's refused.
import calls { Edit }
import server/scenarios
import ../desk { Recipe }
import ../main { play }
import ../testing/accounts { editor }
import ../testing/own_themes { themes_of }
import ../testing/puzzles { bookings, march, vet_recipe }
import ../testing/sample_themes { auction, dinner, negative_refusal }
import ../themes { Outline }

with scenarios

test "a negative word is refused by every preview and save, of a puzzle or a theme" {
  play(() => {
    (theme, word) = each(
      (dinner("can't eat _"), "can't"),
      (dinner("CAN’T eat _"), "CAN’T"),
      (dinner("has no _"), "no"),
      (dinner("never eats _"), "never"),
      (dinner("dines without _"), "without"),
      (dinner("eats _", comparison: "does not eat before"), "not"),
    )

    ed = editor("ed")
    ed.send(Server.desk.schedule(vet_recipe(2)))
    id = ed.send(Server.themes.add(auction()))
    (recipe, outline) = (Recipe { ..vet_recipe(3), theme }, Outline { ..auction(), theme })
    replies = [
      ed.post_call(Server.desk.preview(recipe)),
      ed.post_call(Server.desk.schedule(recipe)),
      ed.post_call(Server.desk.revise(march(2), Edit.of(vet_recipe(2), recipe))),
      ed.post_call(Server.themes.add(outline)),
      ed.post_call(Server.themes.update(id, Edit.of(auction(), outline))),
    ]

    for reply in replies { expect reply.contains(negative_refusal("Diets", word)) }
    expect bookings(ed).map(it => it.date) == [march(2)]
    expect themes_of(ed).map(it => it.outline) == [auction()]
  })
}

test "a word that only looks negative is accepted, and so is any title" {
  play(() => {
    theme =
      dinner(each("avoids _", "lives at No. _", "ties a knot in _", "wears a _ forget-me-not"))
    (ed, recipe) = (editor("ed"), Recipe { ..vet_recipe(2), theme })
    expect ed.send(Server.desk.preview(recipe)).theme == theme
    ed.send(Server.desk.schedule(recipe))
    _ = ed.send(Server.themes.add(Outline { ..auction(), theme }))
  })
}
