// Whatever anyone calls themselves, staff can read their true address under People.
import calls { Edit }
import test_tabs { BoundingBox, css, in_row }
import server/scenarios { anonymous }
import ../account
import ../main { play }
import ../people
import ../testing/accounts { joined, signed_in }
import ../testing/earlier_data { play_on_earlier_data }
import ../testing/sight { Viewport }

with scenarios, test_tabs

// Text runs in one direction within a line, so nothing can turn round what has its lines to itself.
fn see_address(window: Viewport, email: Str) {
  (tab, address) = (window.tab, css(".address", text: email))
  window.see(address)
  expect tab.attribute(address, "dir") == "ltr"
  own = tab.bounding_box(address)
  names = tab.bounding_boxes(css(".person-name"))
  expect names.all(name => name.y >= own.y + own.height or name.y + name.height <= own.y)
}

test "a saved name that ends in a right-to-left override doesn't turn its address round" {
  play_on_earlier_data(() => {
    emails = ["ed.smith@example.com", "moc.elpmaxe@htims.de"]
    for email in emails {
      anonymous().send(Server.account.sign_in(email, "a-password"))
    }

    tab = signed_in("admin").open_tab("/people")
    expect tab.has_text(in_row(emails[1], css(".person-name")), "Ed Smith \u{202e}")
    for width in [390, 1280] {
      for email in emails { see_address(Viewport(tab, (width, 800)), email) }
    }
  })
}

test "a name that has an address in it isn't shown as one, and a name in Hebrew is welcome" {
  play(() => {
    for (was, name) in [("mallory", "Ed Smith (ed.smith@example.com)"), ("sara", "שרה")] {
      _ = joined(was).send(Server.account.rename(Edit.of(was, name)))
    }

    tab = signed_in("admin").open_tab("/people")
    emails: List<Text> = ["admin@example.com", "mallory@example.com", "sara@example.com"]
    expect tab.texts(css(".address")) == emails
    expect tab.texts(css(".person-name")) == ["Admin", "Ed Smith (ed.smith@example.com)", "שרה"]
    for email in emails { see_address(Viewport(tab, (390, 800)), email) }
  })
}

// What a name could use to turn an address round, to push it aside, to cover it or to pass for it.
table Piece      | text: Str {
  address        | "ed.smith@example.com"
  hebrew         | "שרה"
  arabic         | "سارة"
  override       | "\u{202e}"
  embedding      | "\u{202b}"
  isolate        | "\u{2067}"
  end_of_isolate | "\u{2069}"
  line_break     | "\n"
  wide_spaces    | "\u{2003}\u{2003}\u{2003}\u{2003}\u{2003}\u{2003}\u{2003}\u{2003}\u{2003}"
  blank_braille  | "\u{2800}\u{2800}\u{2800}\u{2800}\u{2800}\u{2800}\u{2800}\u{2800}\u{2800}"
  piled_accents  | "a\u{30d}\u{30d}\u{30d}\u{30d}\u{30d}\u{30d}\u{30d}\u{30d}\u{30d}"
  long_word      | "WWWWWWWWWWWWWWWWWWWW"
}

// Where an address is within its row, and its size, in whole pixels.
fn place_of(address: BoundingBox, row: BoundingBox) -> List<F64> {
  measures: List<F64> = [address.x - row.x, address.y - row.y, address.width, address.height]
  measures.map(it => it.round())
}

test "no name makes any difference to its account's address, as that's drawn" {
  set_time_limit(5m)
  play(() => {
    admin = signed_in("admin")
    names = Piece.all.flat_map(first => Piece.all.map(second => "Ed{first.text}{second.text}"))
    emails = List.filled_by(names.size, index => "{index.zero_pad(3)}@example.com")
    for index, name in names {
      admin.send(Server.people.invite(name, emails[index], :player))
    }

    tab = admin.open_tab("/people")
    invited = "li:has(button)"
    expect tab.texts(css("{invited} .address")) == emails
    for width in [320, 390, 1280] {
      tab.resize(width, 800)
      [rows, addresses, shown_names] = ["", ".address", ".person-name"].map(
        part => tab.bounding_boxes(css("{invited} {part}"))
      ) else panic("there are three")
      for index, address in addresses {
        expect place_of(address, rows[index]) == place_of(addresses[0], rows[0])
        expect shown_names[index].y >= address.y + address.height
      }

      expect not tab.overflows_horizontally(css("html, .address"))
    }
  })
}

test "the longest address can be read whole on a narrow phone" {
  play(() => {
    email: Text = "{"w".repeat(64)}@{"w".repeat(60)}.{"w".repeat(60)}.{"w".repeat(60)}.com"
    _ = joined("W".repeat(100), email)
    tab = signed_in("admin").open_tab("/people")
    see_address(Viewport(tab, (320, 800)), email)
    expect not tab.overflows_horizontally(css("html, .address"))
    tab.click("Rename {email}")
    expect not tab.overflows_horizontally(css("dialog"))
  })
}
