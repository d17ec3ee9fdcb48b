import calls { Edit }
import tasks
import test_tabs { BrowserTab, css, in_row }
import server/scenarios { TestClient, anonymous, checkpoint, wait }
import ./main { play }
import ./people
import ./reset
import ./roles { Role }
import ./testing/accounts { editor, id_of, invited, joined, mailed_code, signed_in }
import ./testing/player_screens { score_rows }
import ./testing/players { solve_vet_puzzle }
import ./testing/puzzles { set_puzzles }

test "an admin invites someone as an editor, demotes them, and disables them"
    with scenarios, test_tabs {
  play(() => {
    (office, since) = (signed_in("admin").open_tab("/account"), checkpoint())
    office.click("Your menu")
    office.click("People")
    office.type("Their name", "ann")
    office.type("Their email", "ann@example.com")
    office.type("Their role", "editor")
    office.click("Invite")
    anonymous().send(Server.reset.set_password(mailed_code("ann@example.com", since), "a-password"))

    ann = signed_in("ann")
    expect ann.send(Server.people.list()).size == 2
    office.click("Make ann@example.com player")
    expect ann.send(Server.people.list()) fails e and e.kind is :forbidden
    office.click("Disable ann@example.com")
    expect ann.send(Server.people.list()) fails e and e.kind is :signed_out
  })
}

fn rows_for(tab: BrowserTab, email: Str) -> List<Text> {
  tab.texts(css(".person > *")).chunks(3).filter(row => row[0] == email).map(row => row.join(" | "))
}

test "inviting someone again renames them, and deleting the invitation frees their address"
    with scenarios, test_tabs {
  play(() => {
    tab = editor("ed").open_tab("/people")
    for name in ["Cy", "Cyrus"] {
      tab.type("Their name", name)
      tab.type("Their email", "cy@example.com")
      tab.click("Invite")
    }

    expect rows_for(tab, "cy@example.com") == ["cy@example.com | Cyrus | player, invited"]
    tab.click("Delete cy@example.com")
    expect rows_for(tab, "cy@example.com").is_empty()

    _ = joined("cy")
    wait(3s)
    expect rows_for(tab, "cy@example.com") == ["cy@example.com | cy | player"]
    expect not tab.is_visible("Delete cy@example.com")
  })
}

test "editors can't give a role, or change their equals or an admin" with scenarios {
  play(() => {
    ((ann, _), _) = (invited("ann", :editor), invited("bo", :editor))
    inviting = Server.people.invite("cy", "cy@example.com", :editor)
    expect ann.send(inviting) fails e and e.kind is :forbidden
    for person in ann.send(Server.people.list()) {
      expect ann.send(Server.people.set_disabled(person.id, true)) fails e and e.kind is :forbidden
    }
  })
}

test "an admin can disable another, even the first, but not themselves" with scenarios {
  play(() => {
    ((ann, ann_id), first) = (invited("ann", :admin), signed_in("admin"))
    ann.send(Server.people.set_disabled(id_of(ann, "admin"), true))
    expect first.send(Server.people.list()) fails e and e.kind is :signed_out
    expect ann.send(Server.people.set_disabled(ann_id, true)) fails e and e.kind is :forbidden
  })
}

fn rename_by_form(tab: BrowserTab, email: Str, name: Str) {
  tab.click("Rename {email}")
  tab.type("New name", name)
  tab.click("Change name")
}

test "an editor renames a disabled player, who keeps their score and stays disabled"
    with scenarios, test_tabs {
  play(() => {
    (ed, ann) = (set_puzzles([1]), joined("ann"))
    _ = ann.send(Server.account.rename(Edit.of("ann", "Admin")))
    solve_vet_puzzle(ann, 1, hints: 2)
    solve_vet_puzzle(joined("bo"), 1, hints: 3)
    wait(24h)
    tab = ed.open_tab("/people")
    tab.click("Disable ann@example.com")
    rename_by_form(tab, "ann@example.com", "Former player")

    expect tab.is_visible("Enable ann@example.com")
    expect anonymous().send(Server.account.sign_in("ann@example.com", "a-password")) fails _
    tab.visit("/puzzles/2027-03-01")
    expect score_rows(tab) == ["1 Former player 2 0", "2 bo 3 0"]
    tab.visit("/standings")
    expect score_rows(tab) == ["1 Former player 1 2 0 1", "2 bo 1 3 0 1"]
  })
}

fn name_beside(email: Str, name: Str) -> Text { in_row(email, css(".person-name", text: name)) }

test "under People, staff can rename just those whom they can disable" with scenarios, test_tabs {
  play(() => {
    for role in Role.all {
      _ = invited("other-{role.name}", role)
      signed_in("admin").send(Server.people.invite("New", "new-{role.name}@example.com", role))
    }

    (ann, _) = invited("ann", each(Role.editor, Role.admin))
    tab = ann.open_tab("/people")
    for person in ann.send(Server.people.list()) {
      is_offered = tab.is_visible("Rename {person.email}")
      if is_offered { rename_by_form(tab, person.email, "Active") }
      expect tab.is_visible(name_beside(person.email, "Active")) == is_offered
      expect is_offered
        == (ann.post_call(Server.people.set_disabled(person.id, true)).status() == 200)
      if is_offered { rename_by_form(tab, person.email, "Gone") }
      expect tab.is_visible(name_beside(person.email, "Gone")) == is_offered
    }
  })
}

fn name_of(person: TestClient) -> Text { person.send(Server.account.my_name()) }

test "by a direct call, editors rename only players, and admins anyone else" with scenarios {
  play(() => {
    (own_role, their_role) = (each(Role.all), each(Role.all))
    ((ann, _), (bo, bo_id)) = (invited("ann", own_role), invited("bo", their_role))
    reply = ann.post_call(Server.people.rename(bo_id, Edit.of("bo", "ann")))
    is_allowed = (own_role, their_role) is (:admin, _) | (:editor, :player)
    expect reply.status() == (if is_allowed { 200 } else { 403 })
    expect name_of(bo) == (if is_allowed { "ann" } else { "bo" })

    _ = signed_in("bo").send(Server.account.rename(Edit.of(name_of(bo), "Sleuth")))
    expect name_of(bo) == "Sleuth"
  })
}

test "a name that staff give has the usual limits" with scenarios, test_tabs {
  play(() => {
    ((ann, ann_id), admin) = (invited("ann"), signed_in("admin"))
    tab = admin.open_tab("/people")
    name = each("", "  ", "é".repeat(101))
    rename_by_form(tab, "ann@example.com", name)
    expect tab.is_visible(css("dialog .field-error"))
    expect name_of(ann) == "ann"

    tab.type("New name", "é".repeat(100))
    tab.click("Change name")
    expect name_of(ann) == "é".repeat(100)
  })
}

test "a rename from a list that's out of date is refused" with scenarios {
  play(() => {
    ((ed, _), (_, ann_id), admin) = (invited("ed", :editor), invited("ann"), signed_in("admin"))
    admin.send(Server.people.set_role(ann_id, :editor))
    expect ed.send(Server.people.rename(ann_id, Edit.of("ann", "A"))) fails e
      and e.kind is :forbidden

    ed.send(Server.people.invite("bo", "bo@example.com", :player))
    bo_id = id_of(ed, "bo")
    admin.send(Server.people.withdraw(bo_id))
    expect ed.send(Server.people.rename(bo_id, Edit.of("bo", "B"))) fails e and e.kind is :not_found
  })
}

test "of three people who change one name at once, the one who isn't refused gets their way" (
  n: Int,
) with scenarios {
  play(() => {
    ((ed, _), (ann, id), admin) = (invited("ed", :editor), invited("ann"), signed_in("admin"))
    simulate(only: [], () => {
      replies = tasks.map_index(3, i => {
        change = Edit<account.UserName>.of("ann", "{i} {n}")
        match i {
          0 => ann.post_call(Server.account.rename(change))
          1 => ed.post_call(Server.people.rename(id, change))
          else => admin.post_call(Server.people.rename(id, change))
        }
      })

      name = name_of(ann)
      expect name != "ann"
      for i, reply in replies {
        expect if name == "{i} {n}" {
          reply.status() == 200
        } else {
          reply.contains("changed_elsewhere")
        }
      }
    })
  })
}
