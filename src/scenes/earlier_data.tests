// The server starts on data that an earlier version saved, some of which this one would refuse.
import calls { Edit }
import test_tabs { css }
import server/scenarios { wait }
import ../desk
import ../playing
import ../rotation
import ../scores
import ../testing/accounts { joined, signed_in }
import ../testing/earlier_data { play_on_earlier_data }
import ../testing/own_themes { queue_seen_by }
import ../testing/players { solve_from_clues, titles_through }
import ../testing/puzzles { march, vet_recipe }
import ../testing/sample_themes { negative_refusal, titled }
import ../themes

with scenarios, test_tabs

test "a saved puzzle and theme with a negative word still open, play and stand in" {
  play_on_earlier_data(() => {
    ann = joined("ann")
    wait(48h)
    expect titles_through(ann, 3) == ["-", "Dinner", "Dinner"]
    expect ann.open_tab("/puzzles/2027-03-02").texts(css(".clue")) == [
      "Neither Cy nor Di can't eat milk.",
      "Either Bo or Cy can't eat fish.",
      "Bo can't eat nuts.",
    ]
    for day in [2, 3] {
      ann.send(Server.playing.take_hint(march(day)))
      solve_from_clues(ann, day)
    }

    expect ann.send(Server.scores.standings())[0].solved == 2
  })
}

test "that theme is refused at its next edit, and keeps its place once it's put positively" {
  play_on_earlier_data(() => {
    ed = signed_in("ed")
    ed.send(Server.rotation.put_in(ed.send(Server.themes.add(titled("Bakery")))))
    tab = ed.open_tab("/desk")
    tab.click("Change Dinner")
    tab.type("Title", "Supper")
    tab.click("Save theme")
    expect tab.has_text(css(".form-error"), negative_refusal("Diets", "can't"))
    expect queue_seen_by(ed) == ["Dinner", "Bakery"]

    tab.type("Wording for list 2", "avoids _")
    tab.click("Save theme")
    expect queue_seen_by(ed) == ["Supper", "Bakery"]
  })
}

test "that puzzle is refused at its next edit, and keeps its draw once it's put positively" {
  play_on_earlier_data(() => {
    tab = signed_in("ed").open_tab("/desk/puzzles/2027-03-02")
    tab.type("Title", "Supper")
    tab.click("Save")
    wait(1s)
    expect tab.texts(css(".problem, .form-error"))
      == List.filled(2, negative_refusal("Diets", "can't"))

    tab.type("Wording for list 2", "avoids _")
    tab.click("Save")
    wait(24h)
    expect joined("ann").send(Server.playing.sheet(march(2))).clues
      == ["Neither Cy nor Di avoids milk.", "Either Bo or Cy avoids fish.", "Bo avoids nuts."]
  })
}

test "one of two saved puzzles with the same draw can be moved, and keeps it" {
  play_on_earlier_data(() => {
    (ed, moved) = (signed_in("ed"), vet_recipe(12, 1))
    expect ed.send(Server.desk.revise(march(11), Edit.of(vet_recipe(11, 1), moved))) == moved
  })
}
