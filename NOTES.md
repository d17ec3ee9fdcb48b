# Notes

## Rules that always hold
Who may do what:
- A **visitor** can only join, sign in and reset a password.
- A **player** can play any puzzle whose date has come, and see the scoreboards.
- An **editor** can also set puzzles, change or withdraw their own until they open, see which dates
  are taken and by whom, see everyone's email address, and invite, disable or enable players. They keep
  themes of their own, put those in the rotation and take them out, and see whose turn is when.
- An **admin** can also give out roles, withdraw anyone's unopened puzzle, and take anyone's theme out
  of the rotation, without seeing either.
- Only I, or staff who may disable me, can change my name, and that changes nothing else. So an editor
  can rename players, and an admin anyone else, whether or not they're disabled.
- Whatever anyone calls themselves, staff can read their true address under People. It heads their row,
  on lines of its own, and reads from left to right. The name is below it.

Puzzles:
- Every puzzle has exactly one answer, which can be reached one deduction at a time, without guessing.
- The English of each clue and hint says what its logic does.
- Every new puzzle has a draw of its own, so no other puzzle gives away its answer. It's saved with the
  clues that were previewed, and rewording or moving it keeps its draw. A save that would give it the draw
  of another of its editor's is refused, and they're told to press "Different clues". Two that an earlier
  version saved with one draw keep it until then.
- No puzzle or theme is newly saved with a negative word in a wording or comparison. Previews and saves
  refuse the first one, naming it and its list. README.md lists the words. Case, invisible characters and
  the kind of apostrophe don't matter, and only spaces, of any kind, part words, so "No." and
  "forget-me-not" pass. What was already saved with one still opens, plays and stands in. It's refused at
  its next edit, even a move to another date, and so is a new puzzle or theme that starts from it.
- No form ever saves a new or changed ordered list of an editor's own until they've confirmed that
  very order and wording.
- Nobody but its editor sees a puzzle before its date, and nobody at all can play it.
- A date has at most one puzzle.
- An open puzzle can't be changed or taken down, even for a typing mistake. Nor can one that anyone
  has played, even if the server's clock is set back.
- An editor can always reach and press the button that saves a puzzle or a theme, in any window from a
  phone's up, however long the preview is. Cancel, a refusal and all of the preview are within reach too.

Themes and stand-ins:
- Nobody else can read or rewrite my themes, not even an admin. They see one's words only in a puzzle
  that has opened.
- Changing or deleting a theme never changes a puzzle that was made from it.
- A day that begins with a theme to use has exactly one puzzle, if the server runs that day.
- A stand-in never replaces a puzzle, or fills a date that has passed.

Grids and hints:
- Nobody else sees or changes my grid, not even an admin.
- A hint says only what's true. If any of my marks is wrong, it points out a wrong mark and does nothing
  else, even if the owners' rows hold the whole right answer.
- Otherwise it tells me something new, which follows from the clues and my own marks, until my answer is
  whole. That's when every owner has a yes in each of the other lists.
- Only a whole answer with no wrong mark is ready, however many cells are blank, and nothing tells me so
  until I take a hint or submit it. The hint says "Your answer is right. Submit it." It highlights no
  cells, offers no marks and leaves the submitting to its "Submit it" button. Both go as soon as I change
  a mark, even before that's saved, and are back if I return to those very marks with no hint in between.
- Following hints from an empty grid always ends in the right answer, ready to submit.

Scores:
- I get on a scoreboard at once when I give the right answer, and in no other way. An editor may play
  their own puzzle, but stays off its scoreboard.
- It shows every hint and wrong answer that I took, each once, and no more. Clearing my grid doesn't
  take any back.
- My score is final: a solved puzzle can't be played again.

## Other rules
Days:
- A day begins at the server's midnight, for everyone. If the server's time zone changes, a puzzle
  that's already saved opens at the later of its two midnights, and can't be changed after the old one.
- A puzzle can be set for today, when it opens at once. Past puzzles stay open, and a solve after the
  puzzle's date is marked as late.

Playing:
- A yes crosses out the rest of its row and column. Hints build on those noes too, and they go when
  the yes does.
- Undo reaches back only to when the puzzle's screen was opened.
- A grid that's too wide scrolls sideways. Its row names stay in view, and a column's name goes out of
  sight along with its cells.
- A hint from an either-or clue or a comparison gives the marks that it builds on, and the clue's
  number and own words. If it concludes that two things belong to different people, it says why.
- "One way to solve it" reads as hints do, and ends with the step that makes the answer whole, in a
  preview and after a solve.
- In a window of 1280 by 800 or larger, asking for a hint brings its words, its buttons, the cells that
  it highlights and their row and column names into view together. In any window, "Show me" goes to the
  first cell that it would change, which marks nothing and costs nothing.

Scores:
- Every kind of hint counts. Asking again with the same marks as for the last hint is free, and gives
  the same hint, unless that was an earlier version's deduction for an answer that's ready.
- A wrong answer isn't told which part is wrong. The same one twice in a row counts once, and one that
  doesn't use every item once isn't counted.
- A scoreboard ranks by hints plus wrong answers, and not by time. Ties share a place.
- The standings cover the puzzles of the last 30 days, late solves included. They rank by puzzles
  solved, and then by hints plus wrong answers.
- A streak counts puzzles in a row that were solved on their date. It isn't broken by a day with no
  puzzle, by a puzzle that you set, or by today's before the day is over.
- In any window from 320 pixels wide, every number in the standings and on a scoreboard, and every notice,
  can be read whole without scrolling sideways.
- A person's name has up to 100 characters, and can't be blank. A new one shows everywhere, past
  scoreboards included. Someone whom staff rename isn't told, and can change it again while they can
  sign in.

Setting a puzzle:
- A puzzle has 2 to 4 lists, each with the same 3 to 5 items. A name has up to 16 characters, a wording
  or comparison 40, a title 60 and a story 300.
- No two lists may share a name, and nor may two items, even in different lists. A puzzle is also refused
  if two items, or an item and a choice of two, would read the same in a clue, as "cat or dog" does beside
  "cat" and "dog". Case, kinds of space and invisible characters don't make two names different.
- Besides a comma or Enter, a semicolon ends an item, and so does a pasted tab or line break, or
  leaving the field. Quotation marks don't hold one together. An exact repeat in a list is dropped.
- Enter in an empty field of items saves the form, except straight after a list was pasted there.
- Before a save, one confirmation shows each ordered list and what it means, along with the warning
  about publishing today. The editor can confirm, reverse one list, or go back, and only confirming
  saves. If the save is then refused, they're asked again next time.
- A list isn't asked about if its items, order, wording and comparison are those of any list in a
  ready-made theme, in one of the editor's saved themes, or in the puzzle that's being revised, as last
  saved. Its name, its place and stray spaces don't matter.
- A puzzle has no clue that the app's deductions could do without.
- An editor's unsaved puzzle or theme stays on their device until they save it, cancel or sign out.
  "Continue here" brings a new puzzle back, with its date and its clues. The tab that it came from then
  starts over, with a new draw.

Themes:
- A theme has a title, story, lists and difficulty, with a puzzle's limits and refusals. Titles needn't
  be unique. Its preview is only a sample.
- "Keep this theme" opens the theme form, filled in from any puzzle that I set. It's on the desk, and on
  an open puzzle's own screen. Saving asks about its ordered lists, though the puzzle had them too.
- A new puzzle that starts from one of my themes takes its difficulty too, and gets fresh clues. One that
  starts from a ready-made theme keeps the form's difficulty and draw.

The rotation:
- It's one queue for all editors. A theme is only in it once its editor puts it there, and joins at the
  back. Changing a theme keeps its place, and deleting it takes it out.
- A theme is passed over, and keeps its place, while its editor is disabled or is no longer staff.
- What counts is how things stood as the day began. A day that began with no theme to use stays free for
  an editor, even after a restart.
- A stand-in opens within a minute of midnight, or of the server's start if it was down then. Days that
  passed meanwhile stay empty, and use no turn.
- A day only begins when the server's date moves forward. If its clock or its time zone takes it back to
  an earlier date, that date gets no stand-in, and the next midnight begins a day as usual.
- Each stand-in has a fresh matching, which nobody can foresee. It never has the same answer as that
  theme's last stand-in, unless its lists have changed since.
- A stand-in is an ordinary open puzzle, set by its theme's editor. Only the desk marks it as one.
- The desk shows staff the queue in order, with each theme's editor, which are being passed over, and
  only their own titles. It says whether a stand-in will cover the next free day after today.
