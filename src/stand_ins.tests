import calls { Seen }
import tasks
import server/scenarios { kill, move_clock, start, wait }
import /share/starter_themes { starter_themes }
import ./desk { Recipe }
import ./main { play, play_in }
import ./playing
import ./testing/accounts { editor, invited, joined, signed_in }
import ./people
import ./rotation
import ./scores
import ./testing/own_themes { Office, delete_theme, queue_seen_by, retitle, usual_queue }
import ./testing/players { only_answer, solve_from_clues, streak_of, titles_through }
import ./testing/puzzles { bookings, march, vet_recipe }
import ./testing/sample_themes { titled }
import ./themes

with scenarios

fn restart() {
  kill()
  start([])
  wait(1m)
}

test "the themes take turns, around a scheduled puzzle, though nobody signs in" {
  play(() => {
    office = usual_queue()
    office.flo.send(Server.desk.schedule(Recipe { ..vet_recipe(3), theme: starter_themes[0] }))
    restart()
    wait(24h * 6)
    ann = joined("ann")
    expect titles_through(ann, 8)
      == ["-", "Auction", "Maple Street", "Bakery", "Circus", "Auction", "Bakery", "-"]
    for day in 2..=6 { solve_from_clues(ann, day) }
    expect ann.send(Server.scores.standings())[0].solved == 5

    sheet = ann.send(Server.playing.sheet(march(2)))
    expect (sheet.editor, sheet.difficulty) == ("ed", :tricky)
  })
}

test "a stand-in opens within a minute of the server's own midnight, and no sooner" {
  (zone, hours) = each(("UTC0", 15), ("JST-9", 6), ("PST8", 23))
  play_in(zone, () => {
    office = usual_queue()
    wait(1h * hours - 1m)
    expect titles_through(office.flo, 2) == ["-", "-"]
    wait(1m)
    expect titles_through(office.flo, 2) == ["-", "Auction"]
  })
}

fn set_away(office: Office, id: Str, is_away: Bool, by_disabling: Bool) {
  if by_disabling {
    office.admin.send(Server.people.set_disabled(id, is_away))
  } else {
    office.admin.send(Server.people.set_role(id, if is_away { :player } else { :editor }))
  }
}

test "a theme is passed over, and keeps its place, while its editor is demoted or disabled" {
  play(() => {
    (office, by_disabling) = (usual_queue(), each(true, false))
    set_away(office, office.ed_id, true, by_disabling)
    expect office.flo.send(Server.rotation.list()).map(it => it.is_passed_over)
      == [true, true, false]
    wait(51h)
    set_away(office, office.ed_id, false, by_disabling)
    wait(72h)
    expect titles_through(office.flo, 6) == ["-", "Circus", "Circus", "Auction", "Bakery", "Circus"]
  })
}

test "a day that began with no theme to use stays free for an editor, even after a restart" {
  play(() => {
    (office, by_disabling, publishes) = (usual_queue(), each(true, false), each(true, false))
    set_away(office, office.ed_id, true, by_disabling)
    set_away(office, office.flo_id, true, true)
    wait(51h)
    set_away(office, office.ed_id, false, by_disabling)
    wait(8h)
    restart()
    if publishes { office.admin.send(Server.desk.schedule(vet_recipe(3))) }
    wait(5h)
    expect titles_through(office.admin, 4)
      == ["-", "-", if publishes { "At the vet" } else { "-" }, "Auction"]
  })
}

test "days on which the server was down stay empty, and a stand-in is scored like any puzzle" {
  play(() => {
    (Office { ed, flo, .. }, ann) = (usual_queue(), joined("ann"))
    wait(24h)
    solve_from_clues(ann, 2)
    wait(10h)
    scenarios.send_sigterm()
    wait(63h)
    start([])
    wait(1m)
    expect titles_through(ann, 5) == ["-", "Auction", "-", "-", "Bakery"]
    solve_from_clues(ann, 5)
    expect streak_of(ann) == 2

    clues = ann.send(Server.playing.sheet(march(5))).clues
    restart()
    expect ann.send(Server.playing.sheet(march(5))).clues == clues
    expect queue_seen_by(ed) == ["flo", "Auction", "Bakery"]
    for player in [ed, flo] { solve_from_clues(player, 5) }
    expect ann.send(Server.scores.for_puzzle(march(5))).map(row => row.name) == ["ann", "flo"]
  })
}

test "a theme that an admin takes out doesn't stand in" {
  play(() => {
    Office { ed, admin, ed_id, auction, bakery, .. } = usual_queue()
    ed.send(Server.rotation.take_out(ed_id, bakery))
    ed.send(Server.rotation.put_in(bakery))
    admin.send(Server.rotation.take_out(ed_id, auction))
    wait(24h)
    expect titles_through(ed, 2) == ["-", "Circus"]
  })
}

test "a theme with six answers never has the same one twice in a row" {
  set_time_limit(5m)
  play(() => {
    (first_session, ed_id) = invited("ed", :editor)
    var ed = first_session, outline = titled("Pets")
    outline.theme.lists.truncate(2)
    id = ed.send(Server.themes.add(outline))
    ed.send(Server.rotation.put_in(id))
    is_meddling = each(false, true)
    var answers = List<Matching>()
    for day in 2..=31 {
      if is_meddling {
        retitle(ed, id, "Pets {day}")
        ed.send(Server.rotation.take_out(ed_id, id))
        ed.send(Server.rotation.put_in(id))
        restart()
      }

      wait(24h)
      ed = signed_in("ed")  // A session only lasts 30 days.
      answer = only_answer(ed, day)
      expect answers.last() != answer
      answers.push(answer)
    }

    // Two or three answers that took turns could be foreseen.
    expect Set.of(answers.map(answer => answer.owners)).size > 3
  })
}

test "a stand-in stays as it was when its theme is changed or deleted, and can't be revised" {
  play(() => {
    Office { ed, admin, auction, .. } = usual_queue()
    wait(24h)
    sheet = admin.send(Server.playing.sheet(march(2)))
    retitle(ed, auction, "Sale")
    delete_theme(ed, auction)
    expect ed.send(Server.desk.withdraw(Seen.of(bookings(ed)[0]))) fails e and e.kind is :forbidden
    expect admin.send(Server.playing.sheet(march(2))) == sheet
  })
}

// ## Around midnight

type Meddling = retitle | delete | take_out | demote | disable

// The clock is moved, so that the change gets there before the server has noticed the date.
test "a change just after midnight doesn't alter which theme the day began with" {
  play(() => {
    office = usual_queue()
    Office { ed, ed_id, auction, .. } = office
    move_clock(15h)
    match each(Meddling.all) {
      :retitle => retitle(ed, auction, "Sale")
      :delete => delete_theme(ed, auction)
      :take_out => ed.send(Server.rotation.take_out(ed_id, auction))
      :demote => set_away(office, ed_id, true, false)
      :disable => set_away(office, ed_id, true, true)
    }

    wait(1m)
    expect titles_through(office.flo, 2) == ["-", "Auction"]
  })
}

test "a theme that's put in just after midnight waits for the next day" {
  play(() => {
    ed = editor("ed")
    id = ed.send(Server.themes.add(titled("Bakery")))
    move_clock(15h)
    ed.send(Server.rotation.put_in(id))
    wait(24h + 1m)
    expect titles_through(ed, 3) == ["-", "-", "Bakery"]
  })
}

test "when several people act as a day begins, it gets one puzzle and uses at most one turn" (
  seed: Int,
) {
  play(() => {
    Office { ed, flo, admin, flo_id, bakery, circus, .. } = usual_queue()
    move_clock(15h)
    is_done = simulate(only: [], () => tasks.map_index(3, i => {
      reply = match i {
        0 => admin.post_call(Server.desk.schedule(vet_recipe(2, seed)))
        1 => ed.post_call(Server.rotation.put_in(bakery))
        else => flo.post_call(Server.rotation.take_out(flo_id, circus))
      }

      reply.status() == 200
    }))

    wait(1m)
    expect is_done[1] and is_done[2]
    expect titles_through(ed, 2)[1] == if is_done[0] { "At the vet" } else { "Auction" }
    expect queue_seen_by(ed)
      == if is_done[0] { ["Auction", "Bakery"] } else { ["Bakery", "Auction"] }
  })
}

test "a crash or a failed save at midnight neither loses nor repeats a turn" {
  set_time_limit(5m)
  play(() => {
    office = usual_queue()
    wait(15h - 30s)
    simulate(() => wait(1m))
    wait(2m)
    expect titles_through(office.ed, 2) == ["-", "Auction"]
    expect queue_seen_by(office.ed) == ["Bakery", "flo", "Auction"]
  })
}

test "a date that has passed isn't filled when the clock or the time zone goes back to it" {
  play(() => {
    office = usual_queue()
    kill()
    wait(39h + 1m)
    start([])
    wait(1m)
    if each(true, false) { move_clock(-10m) } else { start(["TZ=PST8"]) }
    wait(9h)
    expect titles_through(office.ed, 3) == ["-", "-", "Auction"]
    expect queue_seen_by(office.ed) == ["Bakery", "flo", "Auction"]
  })
}

test "stand-ins go on after a clock that was years fast is put right" {
  play(() => {
    _ = usual_queue()
    for jump in [24h * 1000, 24h * -1000] {
      move_clock(jump)
      wait(1m)
    }

    wait(24h)
    expect titles_through(joined("ann"), 2) == ["-", "Bakery"]
  })
}
