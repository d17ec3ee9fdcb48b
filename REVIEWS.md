# Reviews

## 2027-01-08, of ba319a8

### Bug
**1. A second new puzzle can be an exact repeat of the first, so players get it before its date.**
- Input, as an editor, in two tabs of one browser:
  1. In tab 1, open New puzzle and press "The Harbor Regatta".
  2. In tab 2, open New puzzle, press "Continue here", and publish it for today.
  3. Tab 1's form is now blank. Press "The Harbor Regatta" there, pick tomorrow, and press Schedule.
- Right answer: tomorrow has a matching and clues of its own, as when the two are set in one tab.
  SPEC.md has the app invent a hidden matching, and says that no player sees a puzzle before its date.
- What it did: both dates got the same clues, in the same order, and the same answer, with no warning.
  A player who solved today's had tomorrow's answer. It happened at every try, on today's date and
  on later ones. With Maple Street in step 1 and The Morning Rush in step 3, the clues differed, but the
  hidden matching was the same, position for position.

### For the owner to decide
These are gaps that README.md or NOTES.md names, and that could hurt a player.
- **A wording with a "not" in it gives misleading clues.** Take Guests (Ann, Bo, Cy, Di) and Diets (nuts,
  eggs, fish, milk; "can't eat _"). 36 of 100 medium previews had a clue such as "Cy can't eat nuts or
  fish." That reads as both, but means just one of the two. Others say "Di neither can't eat milk nor
  can't eat fish." Nothing warns the editor. README.md says that the app can't know what words mean, but
  NOTES.md promises that each clue's English says what its logic does. Should the form warn of this?
- **A clock that's wrong for a while does lasting harm.** Both of these were seen in scenes.
  - Ann solved March 1 and March 3, and March 2 had no puzzle. On March 3 a theme joined the rotation,
    and the clock was 34 hours slow for two hours. March 2 got a stand-in, and her streak fell from 2 to 1.
  - On March 1 the clock was two days fast for a minute. Ann could open and solve March 2's scheduled
    puzzle, and her score stayed, marked as late. README.md's limit on the clock names only stand-ins.
- **NOTES.md's open question.** With the whole right answer and one wrong no in a lower block, the hint
  points out that no, as NOTES.md says. So that player pays for two hints to be told to submit.
- **Limits that you've already settled** work as README.md says. After 35 seconds offline, 3 of 8 marks
  were dropped, each with a notice. Look-alike letters, and an item named "after Ann", are accepted.

Two small things aren't counted as bugs. A person's name can be just U+3164, a filler with no shape of its
own, though one of zero-width spaces is refused. And in a window 320 pixels wide, the desk's warning that
no stand-in will cover a day runs off the side. It fits at 360.

### What else was tried, with no bug found
- **Puzzles.** 216 of every size and difficulty were solved by brute force from their English, and each
  had just the previewed answer. On half of them, 967 hints from random grids, some with wrong marks,
  gave true marks, put wrong ones first and counted once. Also markup, emoji and accents in names.
- **The built server.** Calls above one's role, another editor's recipe, malformed marks and answers,
  joining with an invited address, 16 hints or answers at once, and a kill while four people marked.
  With 1,100 of the largest puzzles it restarts in under 4 seconds.
- **The page, in Chromium.** "Submit it" on two devices, Clear and Undo, double clicks, history jumps
  between puzzles and drafts, a draft whose puzzle was replaced, another editor signing in over an ended
  session, typing by an input method, odd addresses and dates, and the longest words from 320 to 1280
  pixels wide.
- **Scenes.** Stand-ins across a change of daylight saving time at midnight.

## 2027-01-08, of 38e7bf3

This one looked where the review above didn't. That review's bug is still there, as no code has changed.

### Bug
**1. A stranger's name can make People show someone else's email address as theirs.**
- Input:
  1. As a visitor, press "Create an account". Join as `moc.elpmaxe@htims.de`, with the code that's mailed
     there, and with the name "Ed Smith", a space and U+202E (right-to-left override).
  2. As an admin who means to promote the real Ed Smith, open People.
- Right answer: that row shows the address that the account has, or the name is refused. NOTES.md says
  that staff see everyone's email address. Names needn't be unique, so that's all that tells two people
  apart, and src/account.stet mails a code so that no stranger can pass under someone's address.
- What it did: in Chromium, the row read "Ed Smith (ed.smith@example.com)". Beside the real Ed's row, it
  looked just the same. One press of "Make admin" gave the stranger that role, with no question, and they
  then disabled the admin. "Your account" takes such a name too. The stranger needs a mailbox whose
  address is the victim's backwards, which here means registering one domain.

### For the owner to decide
- **Open home pages cost a lot once streaks are long.** With 500 players and two years of solves, 100 of
  them with an unbroken streak, the standings take 73 ms, and are worked out again for each open home page
  every 2 seconds. 100 idle pages kept nearly 4 cores busy. With 400, the home page took 1 to 2 seconds
  to open. Nothing failed, but is that more players than you expect? The pages were copies of a real one's
  requests, and the solves were backdated by a scratch build and then served by the committed one.

These small things aren't counted as bugs:
- A comparison may have a _ in it, as the wording beside it must. "opens before _" then gives clues such
  as "Whoever gets A+ opens before _ iRobot." The preview shows that.
- On a slow connection, "Mark it" can be pressed twice. The first Undo after that changes nothing.
- With forced colors, as in a high-contrast theme, a hint's cells aren't highlighted.
- In a window 360 pixels wide, the standings cut a streak of 729 to "7" until they're scrolled sideways.
- For 5 seconds after a save, its toast is in the way of Cancel and the save button of the next form.

### What else was tried, with no bug found
All of it was on the built server, and in Chromium where there's a page.
- **Mail, through a local SMTP relay.** Codes, invitations and reset links, a refused address among good
  ones, odd and taken addresses, and a SITE_URL that ends in a slash. Mail that the relay put off outlasted
  a kill, and went five minutes later.
- **Years of play.** With 347,000 solves it starts in under 2 seconds. All 500 rows of the standings had
  the solves, hints and streak that a separate count gave. Also long tables, and emptying their last page.
- **An upgrade from d3d487d's data,** after a kill and with its pages still open. Clues, grids, counts,
  scores and an editor's draft were kept, and 28 scheduled puzzles previewed as they had before.
- **A real midnight,** with the home page, the desk and New puzzle open. "Schedule" became "Publish now"
  within a second, and warned. Also a browser in another time zone, a misspelled TZ, and a second server
  on the same data.
- **Editors.** Two drafts at once, also over plain http, and one theme changed in two tabs. Back, a lost
  reply or leaving during a save never repeated a puzzle. Also correcting an item by touch, and double
  clicks on "Take out", "Make editor" and "Disable".
- **Players.** 48 marks in a row with 2 seconds of delay on each, leaving or signing out while marks were
  on their way, Back after signing out, and another player signing in over unsent marks.

Not tried: backups, since `stet deploy` needs a tool that this copy of Stet lacks, a relay with TLS or a
login, and any browser but Chromium.
