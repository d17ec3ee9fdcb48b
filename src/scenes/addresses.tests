// Whatever anyone calls themselves, staff can read their true address under People.
import calls { Edit }
import test_tabs { css }
import server/scenarios { anonymous, checkpoint, kill, start }
import ../account { code_mailed_to, joined, signed_in }
import ../main { play }
import ./sight { Viewport }

with scenarios, test_tabs

fn join(name: Str, email: Str) {
  since = checkpoint()
  anonymous().send(Server.account.join(name, email, "a-password", none))
  anonymous().send(Server.account.join(name, email, "a-password", code_mailed_to(email, since)))
}

// Text runs in one direction within a line, so nothing can turn round what has its lines to itself.
fn see_address(window: Viewport, email: Str) {
  (tab, address) = (window.tab, css(".address", text: email))
  window.see(address)
  expect tab.attribute(address, "dir") == "ltr"
  own = tab.bounding_box(address)
  names = tab.bounding_boxes(css(".person-name"))
  expect names.all(name => name.y >= own.y + own.height or name.y + name.height <= own.y)
}

test "a saved name that ends in a right-to-left override doesn't turn its address round" {
  play(() => {
    emails = ["ed.smith@example.com", "moc.elpmaxe@htims.de"]
    join("Ed Smith", emails[0])
    join("Ed Smith \u{202e}", emails[1])
    kill()
    start([])
    for email in emails {
      anonymous().send(Server.account.sign_in(email, "a-password"))
    }

    tab = signed_in("admin").open_tab("/people")
    for width in [390, 1280] {
      for email in emails { see_address(Viewport(tab, (width, 800)), email) }
    }
  })
}

test "a name that has an address in it isn't shown as one, and a name in Hebrew is welcome" {
  play(() => {
    for (was, name) in [("mallory", "Ed Smith (ed.smith@example.com)"), ("sara", "שרה")] {
      _ = joined(was).send(Server.account.rename(Edit.of(was, name)))
    }

    tab = signed_in("admin").open_tab("/people")
    emails: List<Text> = ["admin@example.com", "mallory@example.com", "sara@example.com"]
    expect tab.texts(css(".address")) == emails
    expect tab.texts(css(".person-name")) == ["Admin", "Ed Smith (ed.smith@example.com)", "שרה"]
    for email in emails { see_address(Viewport(tab, (390, 800)), email) }
  })
}
