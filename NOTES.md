# Notes

## Open questions
- **Whose midnight starts a puzzle's date?** The spec doesn't say. It's the server's time zone, the
  same for everyone. A puzzle keeps the opening time that it was saved with if that zone changes.
- **Is an editor a player too?** Here they are. So an editor sees only their own puzzles early, and
  may play those, but stays off their scoreboards.
- **May an open puzzle be corrected or taken down?** Here it may not, since people's marks and scores
  rest on it. That also means that a typing mistake stays.
- **What does a wrong answer cost?** The spec only counts hints. If wrong answers were free, guessing
  would beat asking, so each one weighs as much as a hint.

## Rules that always hold
Who may do what:
- A **visitor** can only join, sign in and reset a password.
- A **player** can play any puzzle whose date has come, and see the scoreboards.
- An **editor** can also set puzzles, change or withdraw their own until they open, see which dates
  are taken and by whom, and invite or disable players.
- An **admin** can also give out roles, and withdraw anyone's unopened puzzle without seeing it.

Puzzles:
- Every puzzle has exactly one answer.
- That answer can be reached one deduction at a time, without guessing.
- Nobody but its editor sees a puzzle before its date, and nobody at all can play it.
- A date has at most one puzzle, and a puzzle never changes once it has opened.

Grids and hints:
- Nobody else sees or changes my grid, not even an admin.
- If any of my marks is wrong, a hint points out a wrong mark, and does nothing else.
- Otherwise a hint tells me something true and new, which follows from the clues and my own marks.
  There is always such a hint until my grid is full.

Scores:
- I only get on a scoreboard by giving the right answer, and never for a puzzle that I set.
- It shows every hint and wrong answer that I took. Clearing my grid doesn't take any back.
- My score is final: a solved puzzle can't be played again.

## Other rules
- A yes crosses out the rest of its row and column. Hints build on those noes too, and they go when
  the yes does.
- Every hint counts, including one that points out a wrong mark or says that the grid is done. Asking
  again with the same marks is free.
- A wrong answer isn't told which part is wrong. The same one twice in a row counts once, and one that
  doesn't use every item once isn't counted.
- Past puzzles stay open. A solve after the puzzle's date is marked as late.
- A scoreboard ranks by hints plus wrong answers, and not by time. Ties share a place. It shows
  nothing about anyone who hasn't solved the puzzle.
- The standings cover the puzzles of the last 30 days, late solves included. They rank by puzzles
  solved, and then by hints plus wrong answers.
- A streak counts puzzles in a row that were solved on their date. It isn't broken by a day with no
  puzzle, by a puzzle that you set, or by today's before the day is over.
- Undo reaches back only to when the puzzle's screen was opened.
- A puzzle has 2 to 4 lists, each with the same 3 to 5 items. No two items may share a name, even in
  different lists. A name has up to 16 characters, a wording 40, a title 60 and a story 300.
- A puzzle can be set for today, when it opens at once, but not for a day that has passed.
- A puzzle has no clue that the app's deductions could do without.
- An editor's unsaved puzzle stays on their device until they save it, cancel or sign out.
