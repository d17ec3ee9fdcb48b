import calls { Edit, Seen }
import server/access_test { Customer }
import server/scenarios { TestClient, anonymous }
import server/two_worlds
import /share/difficulty { Difficulty }
import /share/matching { Matching }
import /share/starter_themes { starter_themes }
import ./desk { Recipe }
import ./main { play }
import ./testing/accounts { editor, invited, joined, signed_in }
import ./themes { Outline }
import ./people
import ./account
import ./playing
import ./rotation
import ./testing/matchings { near_miss }
import ./testing/own_themes { delete_theme, queue_seen_by, retitle, themes_of }
import ./testing/players { pet_mark, progress_of }
import ./testing/puzzles { bookings, march, set_puzzles, vet_answer, vet_recipe }
import ./testing/sample_themes { auction, titled }

// This fails if a user can see or change what's another's, or use what's only for staff. It finds
// each export by itself. What the app is meant to share is listed here.
test "each route keeps users apart" with scenarios {
  set_time_limit(5m)
  access_test.run(play_with_puzzle, set_up_users, [
    :shared("/_calls/account/join"),
    :shared("/_calls/reset/*"),
    :shared("/_calls/catalog/*"),
    :shared_reply("/_calls/playing/sheet"),
    :shared_reply("/_calls/scores/*"),
  ])
}

// The test above notes that it has no ids to try for someone who has left. Records here go by date
// and have none, so this test tries those.
test "a disabled editor loses their own puzzle, theme and grid, which are kept for their return"
    with scenarios {
  play_with_puzzle(() => {
    ((eve, eve_id), admin) = (invited("eve", :editor), signed_in("admin"))
    eve.send(Server.desk.schedule(vet_recipe(2)))
    id = eve.send(Server.themes.add(auction()))
    expect use_own_records(eve, id).all(status => status == 200)
    (seen, seen_theme) = (Seen.of(bookings(eve)[1]), Seen.of(themes_of(eve)[0]))

    admin.send(Server.people.set_disabled(eve_id, true))
    expect use_own_records(eve, id).all(status => status == 401)
    expect eve.send(Server.themes.delete(seen_theme)) fails e and e.kind is :signed_out
    expect eve.send(Server.desk.withdraw(seen)) fails e and e.kind is :signed_out
    expect anonymous().send(Server.account.sign_in("eve@example.com", "a-password")) fails _

    admin.send(Server.people.set_disabled(eve_id, false))
    returned = signed_in("eve")
    expect progress_of(returned).hints == 1
    expect use_own_records(returned, id).all(status => status == 200)
  })
}

// Reads and changes an editor's puzzle for March 2, their grid for March 1, and their auction.
fn use_own_records(owner: TestClient, theme_id: Str) -> List<Int> {
  replies = [
    owner.post_call(Server.desk.recipe_for(march(2))),
    owner.post_call(Server.desk.revise(march(2), Edit.of(vet_recipe(2), vet_recipe(2)))),
    owner.post_call(Server.playing.mark(march(1), pet_mark(0, true))),
    owner.post_call(Server.playing.take_hint(march(1))),
    owner.post_call(Server.playing.progress(march(1))),
    owner.post_call(Server.themes.outline_of(theme_id)),
    owner.post_call(Server.themes.update(theme_id, Edit.of(auction(), auction()))),
  ]

  replies.map(reply => reply.status())
}

// The first test lets a `:shared` route send anything. This one plays a scene twice, changing only
// a secret, and fails if any route then sends an outsider something different.
test "only staff can tell what a member's email address is" with scenarios {
  set_time_limit(5m)
  two_worlds.run(play, worlds => {
    (admin, (bo, _)) = (signed_in("admin"), invited("bo"))
    _ = worlds.secretly_either(
      owner: admin,
      outsiders: [bo, anonymous()],
      () => admin.post_call(Server.people.invite("Ann", "ann@example.com", :player)),
      () => admin.post_call(Server.people.invite("Ann", "amy@example.com", :player)),
    )

    for outsider in [bo, anonymous()] {
      _ = outsider.post_call(Server.desk.schedule(vet_recipe(2)))
      _ = outsider.post_call(Server.themes.add(auction()))
    }
  })
}

test "nobody can tell that Ann has marks, hints or wrong answers" with scenarios {
  set_time_limit(5m)
  two_worlds.run(play, worlds => {
    (ed, ann) = (set_puzzles([1]), joined("ann"))
    (answer, outsiders) = (vet_answer(ed), [joined("bo"), ed, signed_in("admin")])
    _ = worlds.secretly(owner: ann, outsiders: outsiders, () => {
      ann.send(Server.playing.mark(march(1), pet_mark(1, true)))
      ann.send(Server.playing.take_hint(march(1)))
      ann.post_call(Server.playing.submit(march(1), near_miss(answer)))
    })

    for outsider in outsiders {
      outsider.send(Server.playing.take_hint(march(1)))
      outsider.send(Server.playing.strike_clue(march(1), 0, true))
      _ = outsider.send(Server.playing.progress(march(1)))
      outsider.send(Server.playing.submit(march(1), answer))
      _ = outsider.post_call(Server.themes.add(auction()))
    }
  })
}

test "a player can't tell whether tomorrow has a puzzle" with scenarios {
  set_time_limit(5m)
  two_worlds.run(play, worlds => {
    (ed, ann) = (set_puzzles([1]), joined("ann"))
    scheduling = Server.desk.schedule(vet_recipe(2))
    _ = worlds.secretly(owner: ed, outsiders: [ann, anonymous()], () => ed.post_call(scheduling))
    pry_into_tomorrow(ann, vet_answer(ed))
  })
}

test "another editor or an admin can't tell what tomorrow's puzzle is" with scenarios {
  set_time_limit(5m)
  two_worlds.run(play, worlds => {
    (ed, outsiders) = (set_puzzles([1]), [editor("eve"), signed_in("admin")])
    other = Recipe { date: march(2), theme: starter_themes[0], difficulty: :gentle, seed: 2 }
    _ = worlds.secretly_either(
      owner: ed,
      outsiders: outsiders,
      () => ed.post_call(Server.desk.schedule(vet_recipe(2))),
      () => ed.post_call(Server.desk.schedule(other)),
    )

    for outsider in outsiders { pry_into_tomorrow(outsider, vet_answer(ed)) }
  })
}

test "another editor or an admin can't tell what's in a theme" with scenarios {
  set_time_limit(5m)
  two_worlds.run(play_with_puzzle, worlds => {
    (ed, outsiders) = (signed_in("ed"), [editor("eve"), signed_in("admin")])
    _ = worlds.secretly_either(
      owner: ed,
      outsiders: outsiders,
      () => ed.post_call(Server.themes.add(auction())),
      () => ed.post_call(Server.themes.add(titled("Bakery"))),
    )

    ed.send(Server.rotation.put_in(themes_of(ed)[0].id))
    for outsider in outsiders {
      ids = [auction(), auction()].map(it => outsider.send(Server.themes.add(it)))
      retitle(outsider, ids[0], "Sale")
      delete_theme(outsider, ids[1])
      name = outsider.send(Server.account.my_name())
      _ = outsider.send(Server.account.rename(Edit.of(name, name)))
      expect queue_seen_by(outsider) == ["ed"]
      _ = outsider.send(Server.desk.preview(vet_recipe(2)))
      pry_into_tomorrow(outsider, vet_answer(ed))
    }
  })
}

test "a player can't tell what's in the rotation" with scenarios {
  set_time_limit(5m)
  two_worlds.run(play_with_puzzle, worlds => {
    (ed, ann) = (signed_in("ed"), joined("ann"))
    putting_in = Server.rotation.put_in(ed.send(Server.themes.add(auction())))
    _ = worlds.secretly(owner: ed, outsiders: [ann, anonymous()], () => ed.post_call(putting_in))
    pry_into_tomorrow(ann, vet_answer(ed))
  })
}

fn pry_into_tomorrow(outsider: TestClient, guess: Matching) {
  _ = outsider.post_call(Server.playing.sheet(march(2)))
  _ = outsider.post_call(Server.playing.mark(march(2), pet_mark(3, true)))
  _ = outsider.post_call(Server.playing.submit(march(2), guess))
  _ = outsider.post_call(Server.desk.schedule(vet_recipe(2)))
  _ = outsider.post_call(Server.desk.revise(march(2), Edit.of(vet_recipe(2), vet_recipe(3))))
  _ = outsider.post_call(Server.themes.add(auction()))
}

// List what a lower role may use after `except`, so that a route that's added later is refused too.
const only_for_admins = """
  /_calls/people/* except /_calls/people/list /_calls/people/invite /_calls/people/withdraw
  /_calls/people/set_disabled /_calls/people/rename
  """

const only_for_members = """
  /_calls/* except /_calls/account/join /_calls/account/sign_in /_calls/reset/* /_calls/session
  /_calls/sign_out
  """

fn play_with_puzzle(scene: fn()) {
  play(() => {
    _ = set_puzzles([1])
    scene()
  })
}

// This is called for each of two users, on one server. If the test can't make an export work, it
// prints a line to add here, and a release waits for that.
fn set_up_users(name: Str) -> Customer {
  (user, signed_out, admin) = (joined(name), joined("old-{name}"), signed_in("admin"))
  expect signed_out.post("/_calls/sign_out", "").status() == 204
  (disabled, disabled_id) = invited("gone-{name}", :admin)
  admin.send(Server.people.set_disabled(disabled_id, true))
  ((clerk, clerk_id), (leaver, leaver_id)) =
    (invited("clerk-{name}", :editor), invited("left-{name}", :editor))
  solver = joined("solver-{name}")
  solver.send(Server.playing.submit(march(1), vet_answer(clerk)))
  day = if name == access_test.names[0] { 10 } else { 20 }
  recipe = vet_recipe(day)
  for index, difficulty in Difficulty.all {
    _ = clerk.send(Server.desk.preview(Recipe { ..recipe, difficulty }))
    leaver.send(Server.desk.schedule(Recipe { ..vet_recipe(day - 1 - index), difficulty }))
  }

  clerk.send(Server.desk.schedule(recipe))
  clerk.send(Server.desk.withdraw(Seen.of(bookings(clerk).last() else panic("not booked"))))
  clerk.send(Server.desk.schedule(recipe))
  for (owner, owner_id) in [(copy clerk, copy clerk_id), (copy leaver, copy leaver_id)] {
    ids = Difficulty.all.map(it => owner.send(Server.themes.add(Outline {
      ..auction(),
      difficulty: it,
    })))

    for id in ids { retitle(owner, id, "Sale of {name}") }
    for id in ids { owner.send(Server.rotation.put_in(id)) }
    owner.send(Server.rotation.take_out(owner_id, ids[2]))
    delete_theme(owner, ids[1])
  }

  user.send(Server.playing.mark(march(1), pet_mark(0, true)))
  leaver.send(Server.playing.mark(march(1), pet_mark(1, true)))
  Customer {
    people: [user, solver],
    staff: [copy admin, copy clerk],  // They may see every user's data.
    staff_only: ["/_calls/desk/*", "/_calls/people/*", "/_calls/rotation/*", "/_calls/themes/*"],
    refused: [
      (signed_out, only_for_members),
      (disabled, only_for_members),
      (clerk, only_for_admins),
    ],
    leavers: [(leaver, admin.new_call(Server.people.set_disabled(leaver_id, true)))],
  }
}
