# Reviews

## 2027-01-08, of ba319a8

### Bug
**1. A second new puzzle can be an exact repeat of the first, so players get it before its date.**
- Input, as an editor, in two tabs of one browser:
  1. In tab 1, open New puzzle and press "The Harbor Regatta".
  2. In tab 2, open New puzzle, press "Continue here", and publish it for today.
  3. Tab 1's form is now blank. Press "The Harbor Regatta" there, pick tomorrow, and press Schedule.
- Right answer: tomorrow has a matching and clues of its own, as when the two are set in one tab.
  SPEC.md has the app invent a hidden matching, and says that no player sees a puzzle before its date.
- What it did: both dates got the same clues, in the same order, and the same answer, with no warning.
  A player who solved today's had tomorrow's answer. It happened at every try, on today's date and
  on later ones. With Maple Street in step 1 and The Morning Rush in step 3, the clues differed, but the
  hidden matching was the same, position for position.

### For the owner to decide
These are gaps that README.md or NOTES.md names, and that could hurt a player.
- **A wording with a "not" in it gives misleading clues.** Take Guests (Ann, Bo, Cy, Di) and Diets (nuts,
  eggs, fish, milk; "can't eat _"). 36 of 100 medium previews had a clue such as "Cy can't eat nuts or
  fish." That reads as both, but means just one of the two. Others say "Di neither can't eat milk nor
  can't eat fish." Nothing warns the editor. README.md says that the app can't know what words mean, but
  NOTES.md promises that each clue's English says what its logic does. Should the form warn of this?
- **A clock that's wrong for a while does lasting harm.** Both of these were seen in scenes.
  - Ann solved March 1 and March 3, and March 2 had no puzzle. On March 3 a theme joined the rotation,
    and the clock was 34 hours slow for two hours. March 2 got a stand-in, and her streak fell from 2 to 1.
  - On March 1 the clock was two days fast for a minute. Ann could open and solve March 2's scheduled
    puzzle, and her score stayed, marked as late. README.md's limit on the clock names only stand-ins.
- **NOTES.md's open question.** With the whole right answer and one wrong no in a lower block, the hint
  points out that no, as NOTES.md says. So that player pays for two hints to be told to submit.
- **Limits that you've already settled** work as README.md says. After 35 seconds offline, 3 of 8 marks
  were dropped, each with a notice. Look-alike letters, and an item named "after Ann", are accepted.

Two small things aren't counted as bugs. A person's name can be just U+3164, a filler with no shape of its
own, though one of zero-width spaces is refused. And in a window 320 pixels wide, the desk's warning that
no stand-in will cover a day runs off the side. It fits at 360.

### What else was tried, with no bug found
- **Puzzles.** 216 of every size and difficulty were solved by brute force from their English, and each
  had just the previewed answer. On half of them, 967 hints from random grids, some with wrong marks,
  gave true marks, put wrong ones first and counted once. Also markup, emoji and accents in names.
- **The built server.** Calls above one's role, another editor's recipe, malformed marks and answers,
  joining with an invited address, 16 hints or answers at once, and a kill while four people marked.
  With 1,100 of the largest puzzles it restarts in under 4 seconds.
- **The page, in Chromium.** "Submit it" on two devices, Clear and Undo, double clicks, history jumps
  between puzzles and drafts, a draft whose puzzle was replaced, another editor signing in over an ended
  session, typing by an input method, odd addresses and dates, and the longest words from 320 to 1280
  pixels wide.
- **Scenes.** Stand-ins across a change of daylight saving time at midnight.
