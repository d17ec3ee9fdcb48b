// Whatever anyone calls themselves, staff can read their true address under People.
import calls { Edit }
import test_tabs { BrowserTab, css }
import server/scenarios { anonymous, checkpoint, kill, start }
import ../account { UserName, code_mailed_to, joined, signed_in }
import ../main { play }
import ./sight { Viewport }

with scenarios, test_tabs

fn join(name: Str, email: Str) {
  since = checkpoint()
  anonymous().send(Server.account.join(name, email, "a-password", none))
  anonymous().send(Server.account.join(name, email, "a-password", code_mailed_to(email, since)))
}

// Text runs in one direction within a line, so nothing can turn round what has its lines to itself.
fn see_address(window: Viewport, email: Str) {
  (tab, address) = (window.tab, css(".address", text: email))
  window.see(address)
  expect tab.attribute(address, "dir") == "ltr"
  own = tab.bounding_box(address)
  names = tab.bounding_boxes(css(".person-name"))
  expect names.all(name => name.y >= own.y + own.height or name.y + name.height <= own.y)
}

test "a saved name that ends in a right-to-left override doesn't turn its address round" {
  play(() => {
    emails = ["ed.smith@example.com", "moc.elpmaxe@htims.de"]
    join("Ed Smith", emails[0])
    join("Ed Smith \u{202e}", emails[1])
    kill()
    start([])
    for email in emails {
      anonymous().send(Server.account.sign_in(email, "a-password"))
    }

    tab = signed_in("admin").open_tab("/people")
    for width in [390, 1280] {
      for email in emails { see_address(Viewport(tab, (width, 800)), email) }
    }
  })
}

test "a name that has an address in it isn't shown as one, and a name in Hebrew is welcome" {
  play(() => {
    for (was, name) in [("mallory", "Ed Smith (ed.smith@example.com)"), ("sara", "שרה")] {
      _ = joined(was).send(Server.account.rename(Edit.of(was, name)))
    }

    tab = signed_in("admin").open_tab("/people")
    emails: List<Text> = ["admin@example.com", "mallory@example.com", "sara@example.com"]
    expect tab.texts(css(".address")) == emails
    expect tab.texts(css(".person-name")) == ["Admin", "Ed Smith (ed.smith@example.com)", "שרה"]
    for email in emails { see_address(Viewport(tab, (390, 800)), email) }
  })
}

// What a name could use to turn an address round, to push it aside, to cover it or to pass for it.
table Piece      | text: Str {
  address        | "ed.smith@example.com"
  hebrew         | "שרה"
  arabic         | "سارة"
  override       | "\u{202e}"
  embedding      | "\u{202b}"
  isolate        | "\u{2067}"
  end_of_isolate | "\u{2069}"
  line_break     | "\n"
  wide_spaces    | "\u{2003}\u{2003}\u{2003}\u{2003}\u{2003}\u{2003}\u{2003}\u{2003}\u{2003}"
  blank_braille  | "\u{2800}\u{2800}\u{2800}\u{2800}\u{2800}\u{2800}\u{2800}\u{2800}\u{2800}"
  piled_accents  | "a\u{30d}\u{30d}\u{30d}\u{30d}\u{30d}\u{30d}\u{30d}\u{30d}\u{30d}"
  long_word      | "WWWWWWWWWWWWWWWWWWWW"
}

type Pieces = List<Piece> where it.size <= 4

// Where the address is within its row, and its size.
fn place_of(tab: BrowserTab, email: Str) -> List<F64> {
  row = tab.bounding_box(css("li", showing: email))
  address = tab.bounding_box(css(".address", text: email))
  [address.x - row.x, address.y - row.y, address.width, address.height].map(it => it.round()).list()
}

test "no name makes any difference to its account's address, as that's drawn" (names: [Pieces; 6]) {
  set_time_limit(5m)
  play(() => {
    (email, mallory) = ("mallory@example.com", joined("mallory"))
    tab = signed_in("admin").open_tab("/people")
    widths = [320, 390, 1280]
    usual = widths.map(width => place_of(Viewport(tab, (width, 800)).tab, email))
    for pieces in names {
      name =
        UserName.of("Ed" + pieces.map(piece => Text(piece.text)).join("")) else panic("it fits")
      _ = mallory.send(Server.account.rename(Edit.of(mallory.send(Server.account.my_name()), name)))
      tab.reload()
      for index, width in widths {
        see_address(Viewport(tab, (width, 800)), email)
        expect place_of(tab, email) == usual[index] and not tab.overflows_horizontally(css("html"))
      }
    }
  })
}

test "the longest address can be read whole on a narrow phone" {
  play(() => {
    email: Text = "{"w".repeat(64)}@{"w".repeat(60)}.{"w".repeat(60)}.{"w".repeat(60)}.com"
    join("W".repeat(100), email)
    tab = signed_in("admin").open_tab("/people")
    see_address(Viewport(tab, (320, 800)), email)
    expect not tab.overflows_horizontally(css("html, .address"))
    tab.click("Rename {email}")
    expect not tab.overflows_horizontally(css("dialog"))
  })
}
