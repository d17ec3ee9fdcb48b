import tasks
import server/scenarios { TestClient }
import ./account { joined }
import ./main { play }
import ./people { invited }
import ./proofreading { vet_theme }

with scenarios

// A scene starts on March 1, at about nine in the morning.
pub fn march(day: Int) -> Date { Date.of(2027, 3, day) else panic("not a day in March") }

pub fn editor(name: Str) -> TestClient { invited(name, :editor).0 }

pub fn vet_recipe(day: Int, seed: Int = 1) -> Recipe {
  Recipe { date: march(day), theme: vet_theme, difficulty: :medium, seed }
}

test "a date that has passed is refused" {
  play(() => {
    ed = editor("ed")
    scenarios.wait(24h)
    expect ed.send(Server.desk.schedule(vet_recipe(1))) fails e
      and e.message == "That date has passed. Pick today or a later one."
    ed.send(Server.desk.schedule(vet_recipe(2)))
    ed.send(Server.desk.schedule(Recipe {
      ..vet_recipe(2),
      date: Date { year: 9999, month: 12, day: 31 },
    }))
  })
}

test "of three editors who pick one date at once, exactly one gets it" {
  play(() => {
    editors = ["ed", "eve", "em"].map(name => editor(name))
    simulate(only: [], () => {
      replies = tasks.map_index(3, i => editors[i].post_call(Server.desk.schedule(vet_recipe(2))))
      expect replies.count(reply => reply.status() == 200) == 1
      expect replies.count(reply => reply.contains("That date already has a puzzle.")) == 2
    })
  })
}

test "a player can't preview or schedule a puzzle" {
  play(() => {
    ann = joined("ann")
    expect ann.send(Server.desk.preview(vet_recipe(2))) fails e and e.kind is :forbidden
    expect ann.send(Server.desk.schedule(vet_recipe(2))) fails e and e.kind is :forbidden
  })
}
