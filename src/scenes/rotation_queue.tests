// The rotation, through the page.
import test_tabs { BrowserTab, css }
import server/scenarios { wait }
import ../desk
import ../main { play }
import ../people
import ../testing/accounts { editor, joined }
import ../testing/desk_screens { listed_themes, shown_queue }
import ../testing/own_themes { Office, usual_queue }
import ../testing/puzzles { vet_recipe }
import ../testing/sample_themes { auction }
import ../themes

with scenarios, test_tabs

fn outlook(tab: BrowserTab) -> List<Text> { tab.texts(css(".outlook p")) }

test "an editor puts a theme in the rotation, and takes it out" {
  play(() => {
    ed = editor("ed")
    _ = ed.send(Server.themes.add(auction()))
    tab = ed.open_tab("/desk")
    free = "The next day without a puzzle is Tuesday, March 2, 2027."
    warning = "No stand-in will cover it, so it will have no puzzle."
    expect tab.is_visible("No theme is in the rotation.")
      and tab.is_visible("Today has no puzzle yet.")
    expect outlook(tab) == [free, warning]

    tab.click("Put in rotation: Auction")
    expect shown_queue(tab) == ["1. Auction"]
      and outlook(tab) == [free, "A stand-in will cover it."]
    tab.click(each("Take out Auction", "Take out number 1"))
    expect shown_queue(tab).is_empty() and outlook(tab) == [free, warning]
    expect listed_themes(tab) == ["Auction"]
  })
}

test "staff see the queue with only their own titles, and an admin takes out a sealed theme" {
  play(() => {
    Office { ed, flo, admin, .. } = usual_queue()
    tab = ed.open_tab("/desk")
    tab.click("Change Auction")
    tab.type("Title", "Sale")
    for button in ["Save theme", "Take out Bakery", "Put in rotation: Bakery"] { tab.click(button) }
    expect shown_queue(tab) == ["1. Sale", "2. Sealed", "3. Bakery"]

    flos = flo.open_tab("/desk")
    expect shown_queue(flos) == ["1. Sealed", "2. Circus", "3. Sealed"]
    expect flos.texts(css(".rotation td:nth-child(2)")) == ["ed", "flo", "ed"]
    expect flos.count(css(".rotation td button")) == 1

    admins = admin.open_tab("/desk")
    admins.click("Take out number 1")
    expect admins.is_visible("Take ed's theme out of the rotation?")
    admins.click("Take out")
    wait(3s)
    expect shown_queue(tab) == ["1. Sealed", "2. Bakery"]
    expect listed_themes(tab) == ["Bakery In rotation", "Sale"]
  })
}

test "the desk shows who is passed over, and warns when nobody is left" {
  play(() => {
    Office { admin, ed_id, flo_id, .. } = usual_queue()
    tab = admin.open_tab("/desk")
    admin.send(Server.people.set_role(ed_id, :player))
    wait(3s)
    expect shown_queue(tab) == ["1. Sealed Passed over", "2. Sealed Passed over", "3. Sealed"]
    expect outlook(tab)[1] == "A stand-in will cover it."

    admin.send(Server.people.set_disabled(flo_id, true))
    wait(3s)
    expect outlook(tab) == [
      "The next day without a puzzle is Tuesday, March 2, 2027.",
      "No stand-in will cover it, so it will have no puzzle.",
    ]
  })
}

test "the next free day is after today, even while today is free" {
  play(() => {
    office = usual_queue()
    for day in [2, 3, 5] { office.flo.send(Server.desk.schedule(vet_recipe(day))) }
    tab = office.ed.open_tab("/desk")
    expect tab.is_visible("Today has no puzzle yet.")
    expect outlook(tab)[0] == "The next day without a puzzle is Thursday, March 4, 2027."
  })
}

test "a stand-in appears on an open page at midnight, and only the desk marks it" {
  play(() => {
    Office { ed, flo, .. } = usual_queue()
    flo.send(Server.desk.schedule(vet_recipe(3)))
    wait(15h - 1m)
    tab = joined("ann").open_tab("/")
    expect tab.is_visible("There's no puzzle today")
    wait(1m)
    expect tab.texts(css("h1")) == ["Auction"] and not tab.screen().contains("Stand-in")
    tab.click("Start solving")
    expect tab.has_text(css(".kicker"), "Set by ed") and not tab.screen().contains("Stand-in")

    titles = css(".schedule td:nth-child(2)")
    expect ed.open_tab("/desk").texts(titles) == ["Auction Open Stand-in", "Sealed until its date"]
    expect flo.open_tab("/desk").texts(titles) == ["Today's puzzle Open Stand-in", "At the vet"]
  })
}
