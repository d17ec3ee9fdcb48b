// An editor confirms what their ordered lists mean before a puzzle is saved.
import calls { Edit }
import test_tabs { BrowserTab, css }
import server/scenarios { TestClient, wait }
import /share/starter_themes { starter_themes }
import /share/theme { Theme, ThemeList }
import ../desk
import ../main { play }
import ../testing/accounts { editor, joined }
import ../testing/desk_screens { previewed_clues, shown_meanings, type_theme }
import ../testing/puzzles { bookings, march, set_puzzles, vet_recipe }

with scenarios, test_tabs

// A new puzzle for tomorrow, whose times run the wrong way for their comparison.
fn backward_party(ed: TestClient) -> BrowserTab {
  guests = ThemeList { name: "Guests", items: ["Ann", "Bo", "Cy", "Di"] }
  times = ThemeList {
    name: "Times",
    items: ["nine", "ten", "eleven", "noon"],
    phrase: "comes at _",
    comparison: "comes after",
  }

  tab = ed.open_tab("/desk")
  tab.click("New puzzle")
  type_theme(tab, Theme { title: "The party", story: "Who came when?", lists: [guests, times] })
  tab.type("Date", "2027-03-02")
  tab
}

fn form_as_shown(tab: BrowserTab) -> Text {
  expect not previewed_clues(tab).is_empty()
  tab.screen()
}

test "Schedule says what a comparison means, and going back saves and loses nothing" {
  play(() => {
    ed = editor("ed")
    tab = backward_party(ed)
    before = form_as_shown(tab)
    tab.click("Schedule")
    expect bookings(ed).is_empty()
    expect tab.texts(css("dialog li")) == ["nine", "ten", "eleven", "noon"]
    expect shown_meanings(tab) == ["Whoever comes at nine comes after all the others."]

    if each(true, false) { tab.click("Go back") } else { tab.press("escape") }
    expect form_as_shown(tab) == before and bookings(ed).is_empty()
  })
}

test "reversing a list saves nothing, and confirming it gives players the previewed clues" {
  play(() => {
    ed = editor("ed")
    tab = backward_party(ed)
    tab.click("Schedule")
    tab.click("Reverse Times")
    expect tab.texts(css(".list-1 .chip")) == ["noon ×", "eleven ×", "ten ×", "nine ×"]
    expect tab.value("Story (optional)") == "Who came when?" and bookings(ed).is_empty()
    clues = previewed_clues(tab)
    expect tab.has_text(css(".preview"), "Times, in order: noon, eleven, ten, nine.")

    tab.click("Schedule")
    expect shown_meanings(tab) == ["Whoever comes at noon comes after all the others."]
    tab.set_network(each(:ok, :lost_reply(1)))
    tab.click("Confirm")
    wait(10s)
    expect tab.address() == "/desk"
    tab.close()
    wait(24h)
    expect joined("ann").open_tab("/puzzles/2027-03-02").texts(css(".clue")) == clues
  })
}

test "Save asks nothing about a new title, and does ask about a new comparison" {
  play(() => {
    ed = editor("ed")
    tab = backward_party(ed)
    for button in ["Schedule", "Reverse Times", "Schedule", "Confirm", "Revise Mar 2"] {
      tab.click(button)
    }

    tab.type("Title", "The picnic")
    tab.click("Save")
    expect saved_theme(ed)?.title == "The picnic"

    tab.click("Revise Mar 2")
    tab.type("Comparison for list 2", "comes before")
    tab.click("Save")
    expect shown_meanings(tab) == ["Whoever comes at noon comes before all the others."]
    (button, first) = each(("Go back", "noon"), ("Reverse Times", "nine"))
    tab.click(button)
    expect saved_theme(ed)?.lists[1].comparison == "comes after"
    tab.click("Save")
    expect shown_meanings(tab) == ["Whoever comes at {first} comes before all the others."]
  })
}

test "a ready-made list is only asked about once it's been changed" {
  play(() => {
    tab = set_puzzles([1]).open_tab("/desk/new")
    for button in ["The Morning Rush", "Schedule", "New puzzle", "The Morning Rush"] {
      tab.click(button)
    }

    tab.type("Comparison for list 3", "arrives later than")
    tab.click("Schedule")
    expect shown_meanings(tab) == ["Whoever arrives at 7:00 arrives later than all the others."]
  })
}

test "an ordered list with no items is refused with no question" {
  play(() => {
    tab = backward_party(editor("ed"))
    for item in ["nine", "ten", "eleven", "noon"] { tab.click("Remove: {item}") }
    tab.click("Schedule")
    expect tab.has_text(css(".form-error"), "“Times” needs 4 items, the same as “Guests”.")
  })
}

test "a confirmation that ended in a refusal doesn't count for the next save" {
  play(() => {
    tab = backward_party(set_puzzles([2]))
    tab.click("Schedule")
    tab.click("Confirm")
    expect tab.is_visible("That date already has a puzzle. Pick another.")
    tab.type("Date", "2027-03-03")
    tab.type("Wording for list 2", "leaves at _")
    tab.click("Schedule")
    expect shown_meanings(tab) == ["Whoever leaves at nine comes after all the others."]
  })
}

test "a second Enter answers nothing, and leaving the question keeps the draft unsaved" {
  play(() => {
    ed = editor("ed")
    tab = backward_party(ed)
    tab.press_in("Title", "enter")
    wait(1s)
    tab.press("enter")
    expect shown_meanings(tab) == ["Whoever comes at nine comes after all the others."]
    tab.back()
    expect tab.address() == "/desk" and shown_meanings(tab).is_empty()
    tab.click("New puzzle")
    tab.click("Continue here")
    expect tab.value("Title") == "The party" and bookings(ed).is_empty()
  })
}

test "a save from another tab, while the question is up, never gives an unconfirmed list" {
  play(() => {
    ed = set_puzzles([2])
    tab = ed.open_tab("/desk/puzzles/2027-03-02")
    tab.type("Comparison for list 2", "pays more than")
    tab.click("Save")
    pets: Text = "Whoever owns the cat pays more than all the others."
    expect shown_meanings(tab) == [pets]

    var other = vet_recipe(2)
    other.theme.lists[2].items.reverse()
    _ = ed.send(Server.desk.revise(march(2), Edit.of(vet_recipe(2), other)))
    wait(each(0s, 2s))
    tab.click("Confirm")
    tab.click("Keep mine")
    tab.click("Save")
    expect shown_meanings(tab) == [pets, "Whoever comes at nine comes before all the others."]
    expect saved_theme(ed) == other.theme
  })
}

// In some browsers a tap on a button leaves the focus in its field, until a dialog takes it.
test "a correction that only ends as the question opens is asked about too" {
  play(() => {
    ed = editor("ed")
    tab = ed.open_tab("/desk/new")
    for button in ["The Morning Rush", "7:00"] { tab.click(button) }
    tab.type("Items of list 3", "9:00")
    tab.fire_event(css("main form"), "submit")
    expect bookings(ed).is_empty()
    expect shown_meanings(tab) == ["Whoever arrives at 9:00 arrives earlier than all the others."]
    tab.click("Publish")
    expect saved_theme(ed)?.lists[2].items[0] == "9:00"
  })
}

type Tweak =
  | rename_list
  | replace_item
  | reorder
  | reword
  | change_comparison
  | add_comparison
  | blank_comparison
  | add_spaces
  | move_to_today

// The form has three lists, of which just the last began with a comparison.
fn apply(tab: BrowserTab, tweak: Tweak, turn: Int) {
  first_time = tab.texts(css(".list-2 .chip"))[0].replace("×", "")
  match tweak {
    :rename_list => tab.type("Name of list 3", "Hours")
    :replace_item => {
      tab.press_in("Items of list 3", "backspace")
      tab.type("Items of list 3", "{turn} pm,")
    }
    :reorder => {
      tab.click("Remove: {first_time.trim()}")
      tab.type("Items of list 3", first_time)
      tab.press("enter")
    }
    :reword => tab.type("Wording for list 3", "leaves at _")
    :change_comparison => tab.type("Comparison for list 3", "is later than")
    :add_comparison => tab.type("Comparison for list 2", "pays more than")
    :blank_comparison => tab.type("Comparison for list 3", " \u{a0}\u{200b}")
    :add_spaces =>
      tab.type("Wording for list 3", " " + tab.value("Wording for list 3").replace(" ", "  "))
    :move_to_today => tab.type("Date", "2027-03-01")
  }
}

fn saved_theme(ed: TestClient) -> Theme? {
  booking = try bookings(ed).first()
  ed.send(Server.desk.recipe_for(booking.date)).theme
}

test "whatever was edited, the ordered lists that a save adds are just those that were confirmed" (
  tweaks: [Tweak?; 3],
) {
  set_time_limit(5m)
  play(() => {
    (ed, is_new) = (editor("ed"), each(true, false))
    if not is_new { ed.send(Server.desk.schedule(vet_recipe(2))) }
    tab = ed.open_tab(if is_new { "/desk/new" } else { "/desk/puzzles/2027-03-02" })
    if is_new {
      tab.click("The Morning Rush")
      tab.type("Date", "2027-03-02")
    }

    for turn, tweak in tweaks.filter_map(it => it) { apply(tab, tweak, turn) }
    was = saved_theme(ed)
    is_today = tab.is_visible("Publish now")
    tab.press_in("Title", "enter")
    (items, said) = (tab.texts(css("dialog li")), shown_meanings(tab))
    if is_today or not said.is_empty() {
      expect saved_theme(ed) == was
      tab.click(if is_today { "Publish" } else { "Confirm" })
    }

    expect tab.address() == "/desk"
    known = (was else starter_themes[1]).lists.map(it => ThemeList { ..it, name: "" })
    added = (saved_theme(ed) else panic("not saved")).lists.filter(it => {
      it.comparison != "" and not known.has(ThemeList { ..it, name: "" })
    })

    expect items == added.flat_map(it => it.items)
    expect said == added.map(it => {
      "Whoever {it.phrase.replace("_", it.items[0])} {it.comparison} all the others."
    })
  })
}
