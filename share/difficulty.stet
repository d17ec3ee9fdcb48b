// How roundabout a puzzle's clues are.
pub table Difficulty | label: Str | description: Str {
  gentle             | "Gentle"   | "Plain statements of who has what, and who doesn't."
  medium             | "Medium"   | "A mix, with some either-or clues and comparisons."
  tricky             | "Tricky"   | "No clue gives a match away."
}
