# Notes

## Rules that always hold
Who may do what:
- A **visitor** can only join, sign in and reset a password.
- A **player** can play any puzzle whose date has come, and see the scoreboards.
- An **editor** can also set puzzles, change or withdraw their own until they open, see which dates
  are taken and by whom, see everyone's email address, and invite, disable or enable players. Editors
  may play, but stay off their own puzzle's scoreboard, and can't see each other's puzzles early.
  They keep themes of their own, put those in the rotation and take them out, and see whose turn is when.
- An **admin** can also give out roles, withdraw anyone's unopened puzzle, and take anyone's theme out
  of the rotation, without seeing either.
- Only I, or staff who may disable me, can change my name. So an editor can rename players, and an
  admin anyone else, whether or not they're disabled.
- Whatever anyone calls themselves, staff can read their true address under People. It heads their row,
  on lines of its own, and reads from left to right. The name is below it.
- Renaming changes nobody's grid, score, place, role or way of signing in.

Puzzles:
- Every puzzle has exactly one answer.
- That answer can be reached one deduction at a time, without guessing.
- Every new puzzle has a draw of its own, so no other puzzle gives away its answer. It's saved with the
  clues that were previewed, and rewording or moving it keeps its draw.
- The English of each clue and hint says what its logic does.
- No puzzle or theme is newly saved with a negative word in a wording or comparison. A stand-in isn't
  newly worded, so it keeps the words that its theme was saved with.
- No form ever saves a new or changed ordered list of an editor's own until they've confirmed that
  very order and wording.
- Nobody but its editor sees a puzzle before its date, and nobody at all can play it.
- A date has at most one puzzle.
- An open puzzle can't be changed or taken down, even for a typing mistake. Nor can one that anyone
  has played, even if the server's clock is set back.
- An editor can always reach and press the button that saves a puzzle or a theme, in any window from a
  phone's up, however long the preview is. Cancel, a refusal and all of the preview are within reach too.

Themes and stand-ins:
- Nobody else can read or rewrite my themes, not even an admin. They see one's words only in a puzzle
  that has opened.
- Changing or deleting a theme never changes a puzzle that was made from it.
- A day that begins with a theme to use has exactly one puzzle, if the server runs that day.
- A stand-in never replaces a puzzle, or fills a date that has passed.

Grids and hints:
- Nobody else sees or changes my grid, not even an admin.
- A hint says only what's true.
- If any of my marks is wrong, a hint points out a wrong mark, and does nothing else, even if the owners'
  rows hold the whole right answer.
- Otherwise a hint tells me something true and new, which follows from the clues and my own marks.
  There is always such a hint until my answer is whole, which is when every owner has a yes in each of
  the other lists.
- A hint never calls a wrong or unfinished answer right.
- Nothing tells me that my answer is right until I take a hint or submit it.
- Following hints from an empty grid always ends in the right answer, ready to submit.

Scores:
- I only get on a scoreboard by giving the right answer, and never for a puzzle that I set.
- If I solve someone else's puzzle, I'm on its scoreboard at once.
- It shows every hint and wrong answer that I took, each once, and no more. Clearing my grid doesn't
  take any back.
- My score is final: a solved puzzle can't be played again.

## Other rules
- A day begins at the server's midnight, for everyone. If the server's time zone changes, a puzzle
  that's already saved opens at the later of its two midnights, and can't be changed after the old one.
- A yes crosses out the rest of its row and column. Hints build on those noes too, and they go when
  the yes does.
- A hint from an either-or clue or a comparison gives the marks that it builds on, and the clue's
  number and own words. If it concludes that two things belong to different people, it says why. The
  steps under "One way to solve it" read the same way.
- In a window of 1280 by 800 or larger, asking for a hint brings its words, its buttons, the cells that
  it highlights and their row and column names into view together.
- A grid that's too wide scrolls sideways. Its row names stay in view, and a column's name goes out of
  sight along with its cells.
- In any window, "Show me" goes from a hint to the first cell that it would change. That marks nothing
  and costs nothing.
- Once my answer is whole and no mark is wrong, the next hint says "Your answer is right. Submit it.",
  however many cells are blank. It highlights no cells, offers no marks and doesn't solve the puzzle.
  Its "Submit it" button does just what "Submit answer" does.
- That hint and its button go as soon as I change a mark, even before the change is saved. They're back
  if I return to the very marks that I took it for, and have taken no other hint since.
- "One way to solve it" ends with the step that makes the answer whole, in a preview and after a solve.
- Every hint counts, including one that points out a wrong mark or says that the answer is right. Asking
  again with the same marks as for the last hint is free, and gives the same hint. But if an earlier
  version gave me a deduction for a whole right answer, asking again tells me that it's right, for free.
- A wrong answer weighs as much as a hint.
- A wrong answer isn't told which part is wrong. The same one twice in a row counts once, and one that
  doesn't use every item once isn't counted.
- Past puzzles stay open. A solve after the puzzle's date is marked as late.
- A scoreboard ranks by hints plus wrong answers, and not by time. Ties share a place. It shows
  nothing about anyone who hasn't solved the puzzle.
- The standings cover the puzzles of the last 30 days, late solves included. They rank by puzzles
  solved, and then by hints plus wrong answers.
- In any window from 320 pixels wide, every number in the standings and on a scoreboard, and every notice,
  can be read whole without scrolling sideways. On a phone, a row of the standings takes two lines.
- A streak counts puzzles in a row that were solved on their date. It isn't broken by a day with no
  puzzle, by a puzzle that you set, or by today's before the day is over.
- A person's name has up to 100 characters, can't be blank, and needn't be unique. A new one shows
  everywhere, past scoreboards included. Someone whom staff rename isn't told, and can change it again
  while they can sign in.
- Undo reaches back only to when the puzzle's screen was opened.
- A puzzle has 2 to 4 lists, each with the same 3 to 5 items. No two items may share a name, even in
  different lists. A name has up to 16 characters, a wording 40, a title 60 and a story 300.
- Besides a comma or Enter, a semicolon ends an item, and so does a pasted tab or line break, or
  leaving the field. Quotation marks don't hold one together. An exact repeat in a list is dropped.
- Enter in an empty field of items saves the form, except straight after a list was pasted there.
- A puzzle is refused if two items, or an item and a choice of two, would read the same in a clue, as
  "cat or dog" does beside "cat" and "dog". Case, kinds of space and invisible characters don't make
  two names different.
- A negative word is not, no, never, cannot, neither, nor or without, or one that ends in n't, with a
  straight or curly apostrophe. Case and invisible characters don't matter. Only spaces, of any kind, part
  words, so "No." and "forget-me-not" pass. Previews and saves refuse the first, naming it and its list.
- A puzzle or theme that was saved with one still opens, plays and stands in. It's refused at its next
  edit, even a move to another date, and so is a new puzzle or theme that starts from it.
- Before a save, one confirmation shows each ordered list and what it means, along with the warning
  about publishing today. The editor can confirm, reverse one list, or go back, and only confirming
  saves. If the save is then refused, they're asked again next time.
- A list isn't asked about if its items, order, wording and comparison are those of any list in a
  ready-made theme, in one of the editor's saved themes, or in the puzzle that's being revised, as last
  saved. Its name, its place and stray spaces don't matter.
- A puzzle can be set for today, when it opens at once, but not for a day that has passed.
- A puzzle has no clue that the app's deductions could do without.
- An editor's unsaved puzzle or theme stays on their device until they save it, cancel or sign out.
  "Continue here" brings a new puzzle back, with its date and its clues. The tab that it came from then
  starts over, with a new draw.
- A save is refused if it would give a puzzle the draw of another of that editor's, and they're told to
  press "Different clues". Two that an earlier version saved with one draw keep it until then.

Themes:
- An editor has up to 100 themes. Each has a title, story, lists and difficulty, with a puzzle's limits
  and refusals. Titles needn't be unique. Its preview is only a sample.
- "Keep this theme" opens the theme form, filled in from any puzzle that I set. It's on the desk, and on
  an open puzzle's own screen. Saving asks about its ordered lists, though the puzzle had them too.
- A new puzzle that starts from one of my themes takes its difficulty too, and gets fresh clues.

The rotation:
- It's one queue for all editors. A theme is only in it once its editor puts it there, and joins at the
  back. Changing a theme keeps its place, and deleting it takes it out.
- When a day begins with no puzzle, the first theme in the queue stands in, and goes to the back. Its
  puzzle opens within a minute of midnight. On a day that has a puzzle, the queue doesn't move.
- A theme is passed over, and keeps its place, while its editor is disabled or is no longer staff.
- What counts is how things stood as the day began. A day that began with no theme to use stays free for
  an editor, even after a restart.
- If the server was down at midnight, today's stand-in opens within a minute of its start. Days that
  passed meanwhile stay empty, and use no turn.
- A day only begins when the server's date moves forward. If its clock or its time zone takes it back to
  an earlier date, that date gets no stand-in, and the next midnight begins a day as usual.
- Each stand-in has a fresh matching, which nobody can foresee. It never has the same answer as that
  theme's last stand-in, unless its lists have changed since.
- A stand-in is an ordinary open puzzle, set by its theme's editor. Only the desk marks it as one.
- The desk shows staff the queue in order, with each theme's editor, which are being passed over, and
  only their own titles. It says whether a stand-in will cover the next free day after today.
