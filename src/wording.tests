import ./logic/clues { ann, bo, cat, cy, dog, eleven, fish, nine, small_clues, ten }
import ./logic/steps { Reason }
import ./proofreading { vet_theme }

fn said(clue: Clue) -> Text { clue_text(vet_theme, clue) }

fn explained(reason: Reason, given: List<Fact>, found: List<Fact>) -> Text {
  step_text(vet_theme, small_clues, Step { reason, given, found })
}

test "plain clues" {
  expect said(:together(dog, ann)) == "Ann owns the dog."
  expect said(:together(dog, ten)) == "Whoever owns the dog comes at ten."
  expect said(:apart(bo, cat)) == "Bo isn't the one who owns the cat."
  expect said(:neither(bo, cat, ten)) == "Bo neither owns the cat nor comes at ten."
  expect said(:neither(cat, bo, ten)) == "Neither Bo nor whoever comes at ten owns the cat."
}

test "either-or clues rule out both being true" {
  expect said(:either(cat, bo, cy)) == "Either Bo or Cy owns the cat."
  expect said(:either(ten, cat, dog)) == "Whoever comes at ten owns the cat or dog."
  expect said(:either(cy, dog, eleven))
    == "Cy either owns the dog or comes at eleven, but not both."
  expect said(:either(cat, cy, ten))
    == "Whoever owns the cat either is Cy or comes at ten, but not both."
}

test "a comparison runs the same way as the note on its list" {
  expect said(:earlier(fish, ann, 2)) == "Whoever owns the fish comes before Ann."
  expect order_notes(vet_theme)
    == ["Times, in order: nine, ten, eleven. So whoever comes at nine comes before all the others."]
}

test "a step names the marks that it builds on, and then what follows" {
  expect explained(:clue(0), [], [yes(ann, dog)]) == "Clue 1 says that Ann owns the dog."
  expect explained(:last_left, [no(cat, ann), no(cat, bo)], [yes(cat, cy)])
    == "You know that it isn't Ann or Bo who owns the cat. That leaves one choice: Cy owns the cat."
  expect explained(:linked, [yes(ann, dog), yes(dog, ten)], [yes(ann, ten)])
    == "You know that Ann owns the dog, and whoever owns the dog comes at ten. So Ann comes at ten."
  expect explained(:clue(1), [no(fish, nine)], [no(ann, nine), no(ann, ten)]).ends_with(
    "Clue 2 puts one of them ahead of another, so Ann isn't the one who comes at nine or ten."
  )
}

test "a wrong mark is named by its row and column" {
  hint = Hint.wrong_mark(no(cy, cat).cell(), false)
  expect hint_text(vet_theme, small_clues, hint).starts_with("Your no for Cy and cat is wrong.")
}
