import calls { Edit }
import test_tabs { BrowserTab, css, open_tab }
import server/scenarios { TestClient, anonymous, checkpoint, wait }
import ./account { joined, mailed_code, signed_in }
import ./main { play }
import ./people
import ./playing { set_puzzles }
import ./reset
import ./roles { Role }
import ./scenes/scoreboards { score_rows }
import ./scores { solve }

// Returns someone whom the admin has invited, and their account's id.
pub fn invited(name: Str, role: Role = :player) -> (TestClient, Text) {
  (admin, since) = (signed_in("admin"), checkpoint())
  admin.send(Server.people.invite(name, "{name}@example.com", role))
  anonymous().send(Server.reset.set_password(mailed_code(name, since), "a-password"))
  (signed_in(name), id_of(admin, name))
}

fn id_of(staff: TestClient, name: Str) -> Text {
  everyone = staff.send(Server.people.list())
  copy (everyone.first_where(it => it.email == "{name}@example.com") else panic("not listed")).id
}

test "an admin invites someone as an editor, demotes them, and disables them"
    with scenarios, test_tabs {
  play(() => {
    (office, since) = (signed_in("admin").open_tab("/account"), checkpoint())
    office.click("Your menu")
    office.click("People")
    office.type("Their name", "ann")
    office.type("Their email", "ann@example.com")
    office.type("Their role", "editor")
    office.click("Invite")
    anonymous().send(Server.reset.set_password(mailed_code("ann", since), "a-password"))

    ann = signed_in("ann")
    expect ann.send(Server.people.list()).size == 2
    office.click("Make ann@example.com player")
    expect ann.send(Server.people.list()) fails e and e.kind is :forbidden
    office.click("Disable ann@example.com")
    expect ann.send(Server.people.list()) fails e and e.kind is :signed_out
  })
}

test "editors can't give a role, or change their equals or an admin" with scenarios {
  play(() => {
    ((ann, _), _) = (invited("ann", :editor), invited("bo", :editor))
    inviting = Server.people.invite("cy", "cy@example.com", :editor)
    expect ann.send(inviting) fails e and e.kind is :forbidden
    for person in ann.send(Server.people.list()) {
      expect ann.send(Server.people.set_disabled(person.id, true)) fails e and e.kind is :forbidden
    }
  })
}

test "an admin can disable another, even the first, but not themselves" with scenarios {
  play(() => {
    ((ann, ann_id), first) = (invited("ann", :admin), signed_in("admin"))
    ann.send(Server.people.set_disabled(id_of(ann, "admin"), true))
    expect first.send(Server.people.list()) fails e and e.kind is :signed_out
    expect ann.send(Server.people.set_disabled(ann_id, true)) fails e and e.kind is :forbidden
  })
}

fn rename_by_form(tab: BrowserTab, email: Str, name: Str) {
  tab.click("Rename {email}")
  tab.type("New name", name)
  tab.click("Change name")
}

test "an editor renames a disabled player, who keeps their score and stays disabled"
    with scenarios, test_tabs {
  play(() => {
    (ed, ann) = (set_puzzles([1]), joined("ann"))
    _ = ann.send(Server.account.rename(Edit.of("ann", "Admin")))
    solve(ann, 1, hints: 2)
    solve(joined("bo"), 1, hints: 3)
    wait(24h)
    tab = ed.open_tab("/people")
    tab.click("Disable ann@example.com")
    rename_by_form(tab, "ann@example.com", "Former player")

    expect tab.is_visible("Enable ann@example.com")
    expect anonymous().send(Server.account.sign_in("ann@example.com", "a-password")) fails _
    tab.visit("/puzzles/2027-03-01")
    expect score_rows(tab) == ["1 Former player 2 0", "2 bo 3 0"]
    tab.visit("/standings")
    expect score_rows(tab) == ["1 Former player 1 2 0 1", "2 bo 1 3 0 1"]
  })
}

test "under People, staff can rename just those whom they can disable" with scenarios, test_tabs {
  play(() => {
    for role in Role.all {
      _ = invited("other-{role.name}", role)
      signed_in("admin").send(Server.people.invite("New", "new-{role.name}@example.com", role))
    }

    (ann, _) = invited("ann", each(Role.editor, Role.admin))
    tab = ann.open_tab("/people")
    for person in ann.send(Server.people.list()) {
      is_offered = tab.is_visible("Rename {person.email}")
      if is_offered { rename_by_form(tab, person.email, "Active") }
      expect tab.has_text(css("li"), "Active ({person.email})") == is_offered
      expect is_offered
        == (ann.post_call(Server.people.set_disabled(person.id, true)).status() == 200)
      if is_offered { rename_by_form(tab, person.email, "Gone") }
      expect tab.has_text(css("li"), "Gone ({person.email})") == is_offered
    }
  })
}
