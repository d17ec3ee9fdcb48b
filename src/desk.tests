import tasks
import server/scenarios { TestClient }
import /share/starter_themes { starter_themes }
import ./main { play }
import ./playing
import ./testing/accounts { editor, joined, signed_in }
import ./testing/players { pet_mark, progress_of }
import ./testing/puzzles { bookings, march, regatta_recipe, vet_recipe }
import ./testing/sample_themes { vet_theme }

with scenarios

test "a date that has passed is refused" {
  play(() => {
    ed = editor("ed")
    scenarios.wait(24h)
    expect ed.send(Server.desk.schedule(vet_recipe(1))) fails e
      and e.message == "That date has passed. Pick today or a later one."
    ed.send(Server.desk.schedule(vet_recipe(2)))
    ed.send(Server.desk.schedule(Recipe {
      ..vet_recipe(3),
      date: Date { year: 9999, month: 12, day: 31 },
    }))
  })
}

// Each input runs in another order, so a race that has inputs tries about 200, and not about ten.
test "of three editors who pick one date at once, exactly one gets it" (seed: Int) {
  play(() => {
    editors = ["ed", "eve", "em"].map(name => editor(name))
    simulate(only: [], () => {
      replies =
        tasks.map_index(3, i => editors[i].post_call(Server.desk.schedule(vet_recipe(2, seed))))
      expect replies.count(reply => reply.status() == 200) == 1
      expect replies.count(reply => reply.contains("That date already has a puzzle.")) == 2
      expect editors.map(it => bookings(it)[0].may_revise)
        == replies.map(reply => reply.status() == 200)
    })
  })
}

const shared_draw =
  "Another of your puzzles has this draw, and would give its answer away. Press “Different clues”."

test "an editor can't save the draw of another of their puzzles, past or future, under any words" {
  play(() => {
    ed = editor("ed")
    for day in [1, 3, 4] { ed.send(Server.desk.schedule(vet_recipe(day))) }
    scenarios.wait(24h)
    (before, seed) = (bookings(ed), each(1, 3))
    again = Recipe { ..vet_recipe(5, seed), theme: each(vet_theme, starter_themes[0]) }
    expect ed.send(Server.desk.schedule(again)) fails e and e.message == shared_draw
    expect ed.send(Server.desk.revise(march(4), Edit.of(vet_recipe(4), again))) fails e
      and e.message == shared_draw
    expect bookings(ed) == before and ed.send(Server.desk.recipe_for(march(4))) == vet_recipe(4)
  })
}

test "of three dates that are sent one draw at once, exactly one gets it" (seed: Int) {
  play(() => {
    ed = editor("ed")
    simulate(only: [], () => {
      replies = tasks.map_index(3, i => ed.post_call(Server.desk.schedule(vet_recipe(i + 1, seed))))
      expect replies.count(reply => reply.contains(shared_draw)) == 2 and bookings(ed).size == 1
    })
  })
}

test "a player can't preview or schedule a puzzle" {
  play(() => {
    ann = joined("ann")
    expect ann.send(Server.desk.preview(vet_recipe(2))) fails e and e.kind is :forbidden
    expect ann.send(Server.desk.schedule(vet_recipe(2))) fails e and e.kind is :forbidden
  })
}

fn move(editor: TestClient, from: Int, to: Int) {
  moved = Recipe { ..vet_recipe(from), date: march(to) }
  _ = editor.send(Server.desk.revise(march(from), Edit.of(vet_recipe(from), moved)))
}

test "a puzzle can move to a free date, and stays put if the date is taken" {
  play(() => {
    ed = editor("ed")
    for day in [1, 2, 3] { ed.send(Server.desk.schedule(vet_recipe(day))) }
    expect move(ed, 2, 3) fails e and e.message.starts_with("That date already has a puzzle.")
    expect ed.send(Server.desk.upcoming()).first_free == march(4)
    move(ed, 2, 5)
    expect bookings(ed).map(it => it.date) == [march(1), march(3), march(5)]
    expect ed.send(Server.desk.upcoming()).first_free == march(2)
  })
}

test "another editor sees only that a date is taken, and an admin can only withdraw" {
  play(() => {
    (ed, eve, admin) = (editor("ed"), editor("eve"), signed_in("admin"))
    ed.send(Server.desk.schedule(vet_recipe(2)))
    expect bookings(ed)[0].title == "At the vet"
    for other in [copy eve, copy admin] {
      expect bookings(other)[0] is Booking { title: none, may_revise: false, .. }
      expect other.send(Server.desk.recipe_for(march(2))) fails e and e.kind is :not_found
      expect move(other, 2, 3) fails e and e.message == "That's another editor's puzzle."
    }

    expect not bookings(eve)[0].may_withdraw and bookings(admin)[0].may_withdraw
    expect eve.send(Server.desk.withdraw(Seen.of(bookings(eve)[0]))) fails e
      and e.kind is :forbidden
    admin.send(Server.desk.withdraw(Seen.of(bookings(admin)[0])))
    expect move(ed, 2, 3) fails e and e.message == "That puzzle has been moved or withdrawn."
  })
}

test "a desk that was left open overnight can't change a puzzle that has opened" {
  play(() => {
    ed = editor("ed")
    ed.send(Server.desk.schedule(vet_recipe(2)))
    seen = Seen.of(bookings(ed)[0])
    scenarios.wait(15h)
    too_late = "That puzzle has opened, so it can't be changed."
    expect move(ed, 2, 3) fails e and e.message == too_late
    expect ed.send(Server.desk.withdraw(seen)) fails e and e.message == too_late
  })
}

test "a puzzle that's been played can't be changed, even if the clock is set back" {
  play(() => {
    (ed, ann) = (editor("ed"), joined("ann"))
    ed.send(Server.desk.schedule(regatta_recipe(2)))
    scenarios.wait(15h)
    ann.send(Server.playing.mark(march(2), pet_mark(3, true) + pet_mark(4, true)))
    ann.send(Server.playing.take_hint(march(2)))
    progress = progress_of(ann, day: 2)

    scenarios.move_clock(-5m)
    too_late = "That puzzle has opened, so it can't be changed."
    expect ed.send(Server.desk.revise(march(2), Edit.of(regatta_recipe(2), vet_recipe(2)))) fails e
      and e.message == too_late
    expect ed.send(Server.desk.withdraw(Seen.of(bookings(ed)[0]))) fails e and e.message == too_late
    scenarios.wait(5m)
    expect progress_of(ann, day: 2) == progress
  })
}
