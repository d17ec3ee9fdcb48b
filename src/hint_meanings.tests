// Tests that each hint's English says what its logic does, and is about the cells that it points
// at.
import random
import /share/difficulty { Difficulty }
import /share/grid { Cell, Change, Grid, Shape }
import ./logic/hints { next_hint, walkthrough }
import ./logic/steps { Fact, Reason, Step, all_steps }
import ./playing { Advice, advice_from }
import ./state { Puzzle }
import ./testing/awkward_puzzles { awkward_puzzle, reader_of }
import ./testing/english_reader { Meaning, Reader, fillings, halves }
import ./wording

// What a player takes from a hint: the marks that it builds on, why, and the marks to make.
data Argument { given: List<Change> = [], reason: Reason, found: List<Change> }

fn argument_of(step: Step) -> Argument {
  Argument { given: marks_of(step.given), reason: step.reason, found: marks_of(step.found) }
}

fn marks_of(facts: [Fact]) -> List<Change> {
  facts.map(fact => Change { cell: fact.cell(), mark: fact.is_yes })
}

// Someone who has read a puzzle's sheet.
data Player { reader: Reader, clues: List<Meaning> }

fn Player.new(puzzle: Puzzle) -> Player {
  reader = reader_of(puzzle.theme)
  printed = puzzle.riddle.clues.map(clue => wording.clue_text(puzzle.theme, clue))
  Player {
    reader,
    clues: printed.map(text => reader.sentence(text) else panic("can't read a clue")),
  }
}

// Every way to read a hint.
fn Player.arguments(self, text: Str) -> List<Argument> {
  var readings = @inferences(text)
  for (known, rest) in halves("You know that # #", text) {
    given = @marks_in(known) else continue
    readings.append(@inferences(rest).map(argument => Argument { ..argument, given }))
  }

  readings
}

fn Player.inferences(self, text: Str) -> List<Argument> {
  halves("# #", text).filter_map(((lead_in, conclusion)) => {
    some(Argument { reason: try @reason_in(lead_in), found: try @marks_in(conclusion) })
  })
}

fn Player.reason_in(self, lead_in: Str) -> Reason? {
  match lead_in {
    "So" => :linked
    "That leaves one choice:" => :last_left
    "Nothing is shared, so" => :one_each
    else => {
      for index, clue in @clues {
        quote = lead_in.strip_prefix("Clue {index + 1} says that") else continue
        if quote.is_empty() or @is_fair_quote(quote, clue) { return :clue(index) }
      }

      none
    }
  }
}

// A quote means what its clue does, and any remark on it is true of that clue.
fn Player.is_fair_quote(self, words: Str, clue: Meaning) -> Bool {
  two_sides =
    " # Exactly one of those two is true of #, so they can't both belong to one person. So"
  if halves(two_sides, words) is [(quote, who)] {
    return @reader.sentence(quote) == clue
      and clue is :one_of([:any_of([:same(person, _)]), _])
      and @reader.people(who) == [person]
  }

  two_people = " # Nobody # themselves, so those two can't be one person. So"
  if halves(two_people, words) is [(quote, comparison)] {
    return @reader.sentence(quote) == clue
      and clue is :before(_, _, order)
      and @reader.order_by(comparison) == order
  }

  fillings(" # So", words) is [[quote]] and @reader.sentence(quote) == clue
}

fn Player.marks_in(self, sentence: Str) -> List<Change>? {
  marks_for(try @reader.sentence(sentence), true)
}

// The marks that say that this is true, or that it's false. Returns none if marks can't say that.
fn marks_for(meaning: Meaning, is_true: Bool) -> List<Change>? {
  (parts, are_true) = match meaning {
    :same(a, b) => return [Change { cell: Cell.of(a, b), mark: is_true }]
    :any_of(choices) if choices.size == 1 or not is_true => (choices, is_true)
    :all_of(stated) if is_true => (stated, true)
    :none_of(denied) if is_true => (denied, false)
    else => return none
  }

  var marks = List<Change>()
  for part in parts { marks.append(try marks_for(part, are_true)) }
  marks
}

fn Player.check_hint(self, puzzle: Puzzle, step: Step) {
  (advice, meant) = (advice_from(puzzle, :deduction(step)), argument_of(step))
  expect @arguments(advice.text) == [meant]
  expect advice.given == meant.given.map(mark => mark.cell) and advice.changes == meant.found
  expect advice.clue == if meant.reason is :clue(index) { some(Int(index)) } else { none }
}

// A grid in which some of the cells have their right mark.
fn partly_solved(puzzle: Puzzle, seed: Int) -> Grid {
  var rng = random.new(seed), grid = Grid {}
  share = rng.float() / 2.0
  for cell in puzzle.riddle.shape.cells() {
    if rng.chance(share) {
      grid.marks[cell] = puzzle.riddle.answer.pairs(cell.first, cell.second)
    }
  }

  grid
}

test "each hint on the way from any right marks says what its logic does" (
  shape: Shape,
  difficulty: Difficulty,
  seed: Int,
) {
  puzzle = awkward_puzzle(shape, difficulty, seed)
  player = Player(puzzle)
  var grid = partly_solved(puzzle, seed)
  while next_hint(puzzle.riddle, grid) is :deduction(step) {
    player.check_hint(puzzle, step)
    grid.apply(marks_of(step.found))
  }
}

test "every step of a small puzzle says what its logic does, even one that's seldom chosen" {
  puzzle = awkward_puzzle(Shape { lists: 4, items: 3 }, each(Difficulty.all), each(0..3))
  player = Player(puzzle)
  for step in all_steps(puzzle.riddle.shape, puzzle.riddle.clues) {
    player.check_hint(puzzle, step)
  }
}

test "a drawn puzzle's walkthrough says what its steps do" (
  shape: Shape,
  difficulty: Difficulty,
  seed: Int,
) {
  puzzle = awkward_puzzle(shape, difficulty, seed)
  (player, taken) = (Player(puzzle), walkthrough(puzzle.riddle))
  lines = wording.walkthrough_text(puzzle.theme, puzzle.riddle)
  expect lines.size == taken.size
  for index, line in lines { expect player.arguments(line) == [argument_of(taken[index])] }
}

test "a warning names the mark that's wrong, and offers to put it right" (shape: Shape, seed: Int) {
  puzzle = awkward_puzzle(shape, :gentle, seed)
  reader = reader_of(puzzle.theme)
  for cell in shape.cells() {
    is_match = puzzle.riddle.answer.pairs(cell.first, cell.second)
    var grid = partly_solved(puzzle, seed)
    grid.marks[cell] = not is_match
    advice = advice_from(puzzle, next_hint(puzzle.riddle, grid))
    expect fillings("Your # for # and # is wrong. #", advice.text) is [[mark, row, column, _]]
      and mark == (if is_match { "no" } else { "yes" })
      and reader.item(row) == cell.first
      and reader.item(column) == cell.second
    expect advice.is_warning and advice.changes == [Change { cell, mark: is_match }]
  }
}

test "a hint calls an answer right just when it is, and then points at nothing" (
  shape: Shape,
  seed: Int,
) {
  puzzle = awkward_puzzle(shape, :gentle, seed)
  yeses = shape.cells()
    .filter(cell => cell.first.list == 0 and puzzle.riddle.answer.pairs(cell.first, cell.second))

  var grid = partly_solved(puzzle, seed)
  for cell in yeses {
    grid.marks[cell] = true
    advice = advice_from(puzzle, next_hint(puzzle.riddle, grid))
    if yeses.all(other => grid.mark(other) == true) {
      expect advice == Advice { text: "Your answer is right. Submit it.", is_ready: true }
    } else {
      expect Player(puzzle).arguments(advice.text).size == 1 and not advice.is_ready
    }
  }
}
