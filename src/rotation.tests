import tasks
import server/scenarios
import ./main { play }
import ./testing/accounts { joined }
import ./testing/own_themes {
  Office, delete_theme, queue_seen_by, retitle, themes_of, titles_of, usual_queue,
}
import ./testing/sample_themes { auction, titled }
import ./themes

with scenarios

test "a theme joins at the back, keeps its place when changed, and leaves when deleted" {
  play(() => {
    Office { ed, flo, admin, ed_id, auction: first, bakery, .. } = usual_queue()
    retitle(ed, first, "Sale")
    ed.send(Server.rotation.put_in(first))
    expect queue_seen_by(ed) == ["Sale", "Bakery", "flo"]

    ed.send(Server.rotation.take_out(ed_id, bakery))
    expect themes_of(ed).map(it => it.is_in_rotation) == [false, true]
    ed.send(Server.rotation.put_in(bakery))
    expect queue_seen_by(ed) == ["Sale", "flo", "Bakery"]
    expect queue_seen_by(flo) == ["ed", "Circus", "ed"]
    expect queue_seen_by(admin) == ["ed", "flo", "ed"]

    delete_theme(ed, first)
    expect ed.send(Server.rotation.put_in(first)) fails e and e.kind is :not_found
    expect ed.send(Server.rotation.take_out(ed_id, first)) fails e and e.kind is :not_found
    expect queue_seen_by(ed) == ["flo", "Bakery"]
  })
}

test "only its editor puts a theme in, and only they or an admin take it out" {
  play(() => {
    Office { ed, flo, admin, ed_id, flo_id, auction: first, .. } = usual_queue()
    ann = joined("ann")
    for other in [copy flo, copy ann] {
      expect other.send(Server.rotation.take_out(ed_id, first)) fails e and e.kind is :forbidden
      expect other.send(Server.rotation.take_out(flo_id, first)) fails _
    }

    expect queue_seen_by(ann) fails e and e.kind is :forbidden
    expect flo.send(Server.rotation.list()).map(it => it.may_take_out) == [false, false, true]
    expect admin.send(Server.rotation.list()).all(it => it.may_take_out)

    admin.send(Server.rotation.take_out(ed_id, first))
    for other in [flo, ann, admin] { expect other.send(Server.rotation.put_in(first)) fails _ }
    expect queue_seen_by(ed) == ["Bakery", "flo"] and titles_of(ed) == ["Bakery", "Auction"]
  })
}

test "themes that are put in at once each get one place, behind the rest" (order: [Bool; 4]) {
  play(() => {
    Office { ed, flo, admin, .. } = usual_queue()
    owners = order.map(is_eds => if is_eds { copy ed } else { copy flo })
    ids = owners.map(owner => owner.send(Server.themes.add(titled("New"))))
    before = admin.send(Server.rotation.list()).map(it => it.id)
    simulate(only: [], () => {
      _ = tasks.map_index(8, i => owners[i % 4].send(Server.rotation.put_in(ids[i % 4])))
    })

    after = admin.send(Server.rotation.list()).map(it => it.id)
    expect after[..3] == before and after[3..].sorted() == ids.sorted()
  })
}
