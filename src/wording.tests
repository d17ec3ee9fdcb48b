import /share/starter_themes { starter_themes }
import /share/theme { ThemeList }
import ./logic/generator { Plan, invent }
import ./logic/steps { Reason, all_steps }
import ./testing/sample_themes { vet_theme }
import ./testing/small_riddle { ann, bo, cat, cy, dog, eleven, fish, nine, small_clues, ten }

fn said(clue: Clue) -> Text { clue_text(vet_theme, clue) }

fn explained(reason: Reason, given: List<Fact>, found: List<Fact>) -> Text {
  step_text(vet_theme, small_clues, Step { reason, given, found })
}

test "plain clues" {
  expect said(:together(dog, ann)) == "Ann owns the dog."
  expect said(:together(dog, ten)) == "Whoever owns the dog comes at ten."
  expect said(:apart(bo, cat)) == "Bo isn't the one who owns the cat."
  expect said(:neither(bo, cat, ten)) == "Bo neither owns the cat nor comes at ten."
  expect said(:neither(cat, bo, ten)) == "Neither Bo nor whoever comes at ten owns the cat."
}

test "either-or clues rule out both being true" {
  expect said(:either(cat, bo, cy)) == "Either Bo or Cy owns the cat."
  expect said(:either(ten, cat, dog)) == "Whoever comes at ten owns the cat or dog."
  expect said(:either(cy, dog, eleven))
    == "Cy either owns the dog or comes at eleven, but not both."
  expect said(:either(cat, cy, ten))
    == "Whoever owns the cat either is Cy or comes at ten, but not both."
}

test "a comparison runs the same way as the note on its list" {
  expect said(:earlier(fish, ann, 2)) == "Whoever owns the fish comes before Ann."
  expect order_notes(vet_theme)
    == ["Times, in order: nine, ten, eleven. So whoever comes at nine comes before all the others."]
}

test "a step names the marks that it builds on, and then what follows" {
  expect explained(:clue(0), [], [yes(ann, dog)]) == "Clue 1 says that Ann owns the dog."
  expect explained(:last_left, [no(cat, ann), no(cat, bo)], [yes(cat, cy)])
    == "You know that it isn't Ann or Bo who owns the cat. That leaves one choice: Cy owns the cat."
  expect explained(:linked, [yes(ann, dog), yes(dog, ten)], [yes(ann, ten)])
    == "You know that Ann owns the dog, and whoever owns the dog comes at ten. So Ann comes at ten."
  expect explained(:clue(1), [no(fish, nine)], [no(ann, nine), no(ann, ten)]).ends_with(
    "Clue 2 says that whoever owns the fish comes before Ann. So Ann isn't the one who comes at nine or ten."
  )
}

// The hint for a step from this clue, in a puzzle where the clue has this number.
fn hint_from(theme: Theme, number: Int, clue: Clue, given: List<Fact>, found: List<Fact>) -> Text {
  step = Step { reason: :clue(number - 1), given, found }
  hint_text(theme, List.filled(number, clue), :deduction(step))
}

test "a hint says why the two sides of an either-or belong to different people" {
  (quinn, orange) = (Item { list: 0, index: 3 }, Item { list: 2, index: 2 })
  second = Item { list: 3, index: 1 }
  expect hint_from(starter_themes[2], 6, :either(quinn, orange, second), [], [no(orange, second)])
    == "Clue 6 says that Quinn either flies the orange flag or finishes second, but not both. Exactly one of those two is true of Quinn, so they can't both belong to one person. So whoever flies the orange flag isn't the one who finishes second."
}

test "a hint gives a comparison in its editor's words" {
  var street = copy starter_themes[0]
  street.lists[2] = ThemeList {
    name: "Houses",
    items: ["1", "2", "3", "4"],
    phrase: "lives at number _",
    comparison: "lives left of",
  }

  (dev, tortoise) = (Item { list: 0, index: 3 }, Item { list: 1, index: 3 })
  (one, two) = (Item { list: 2, index: 0 }, Item { list: 2, index: 1 })
  clue = Clue.earlier(tortoise, dev, 2)
  expect hint_from(street, 4, clue, [no(tortoise, one)], [no(dev, one), no(dev, two)])
    == "You know that whoever owns the tortoise isn't the one who lives at number 1. Clue 4 says that whoever owns the tortoise lives left of Dev. So Dev isn't the one who lives at number 1 or 2."
  expect hint_from(street, 4, clue, [], [no(tortoise, dev)])
    == "Clue 4 says that whoever owns the tortoise lives left of Dev. Nobody lives left of themselves, so those two can't be one person. So Dev isn't the one who owns the tortoise."
}

test "a wording that ends in a full stop doesn't get a second in a hint" {
  var theme = copy vet_theme
  theme.lists[2].phrase = "comes at _ a.m."
  expect hint_from(theme, 1, :either(ann, nine, ten), [no(ann, nine)], [yes(ann, ten)])
    == "You know that Ann isn't the one who comes at nine a.m. Clue 1 says that Ann comes at nine or ten a.m. So Ann comes at ten a.m."
}

test "any hint from an either-or or a comparison can be followed without its clue" (seed: Int) {
  theme = starter_themes[1]
  shape = theme.shape() else panic("a starter theme makes a grid")
  riddle = invent(Plan { shape, ordered: [2], difficulty: :tricky }, seed)
  for step in all_steps(shape, riddle.clues) {
    :clue(index) = step.reason else continue
    clue = riddle.clues[index]
    (a, b) = match clue {
      :either(_, one, other) | :earlier(one, other, _) => (one, other)
      else => continue
    }

    // It gives the marks, then the clue as it's printed, and then what follows.
    text = hint_text(theme, riddle.clues, :deduction(step)).lower_ascii()
    quote = "Clue {index + 1} says that {clue_text(theme, clue)}".lower_ascii()
    (marks, rest) = text.cut_text(quote)
    expect names_all(theme, marks, step.given)
    expect rest is some(conclusion) and names_all(theme, conclusion, step.found)

    // It says why the clue's two sides are different people, just when that's what it concludes.
    parts_them = step.found.any(fact => fact.cell() == no(a, b).cell())
    expect text.contains("one person") == parts_them
  }
}

fn names_all(theme: Theme, text: Str, facts: [Fact]) -> Bool {
  facts.all(
    fact => [fact.item, fact.other].all(item => text.contains(theme.name_of(item).lower_ascii()))
  )
}

test "a wrong mark is named by its row and column" {
  hint = Hint.wrong_mark(no(cy, cat).cell(), false)
  expect hint_text(vet_theme, small_clues, hint).starts_with("Your no for Cy and cat is wrong.")
}
