# Reviews
The owner has since decided all seven of the cases below. NOTES.md has the rules as they now stand.

## 2027-01-07, after `f` was added
I found no bug in the program. One sentence of README.md was false, as the first case below shows.

### What I tried
- I played the built program on a terminal beside a separate model, which reads the sketches off the
  screen and finds right answers by itself. That came to about 700 boxes, from every level and up to
  the largest number, and over 300,000 keys. Each game had random moves, a solution by `f`, replies and
  swaps in the record, and then more random moves and undos. After each key, the skylines, marks,
  timeline, captions, refusals and scores agreed with the model. It didn't check hints, or that a swap
  is the nearest. I only read the code for those.
- `f` twice, on a solved box, with a piece in hand, in the gallery, in the record and in each dialog.
  Spoiling a solved box, and getting it back with `u`.
- Windows from 0 by 0 to 300 by 100, NO_COLOR, pasted text, bytes that aren't text, Ctrl-C, Ctrl-Z,
  SIGTERM, SIGHUP, bad arguments and no terminal.
- 5,000 moves on a capital. A key then took 40 ms, and the program 170 MB.

### For the owner to decide
Each of these is as NOTES.md says, but could trouble a player.

1. **Two buildings can block each other's fits.** In village 31 as dealt, put down and fit the Bank at
   front 3-4, the Inn at front 1, the Market at middle 4-5, the Offices at front 4-5 and the Works at
   back 3-4. Then sort it as A, D, C, B. The order and every place are now right, but `f` on the Bank
   says "You have the Offices on that lot in 2000.", and on the Offices "You have the Bank on that lot
   in 1933." No number of fits solves it, and the player may move a building that's in the right
   place. Taking the Bank off, fitting the rest and putting it back in 2000 does solve it. Should the
   refusal say that the other building's years may be what's wrong?
2. **A fit can add a year whose sketch has open sky there.** In village 1 as dealt, put the Works at
   front 1-2 and press `f`. They stand from 1933 to 2000, though the caption for 1966 is "not there",
   and the ticket says that they lose such a year. That would break their span. The status line gives
   no warning, and the year's ✗ looks like any other. Should `f` refuse, or say that the order is wrong?
3. **A fit drops years in which the building may be hidden.** Solve village 1 with the Shed at middle 4
   from 1900 to 2000, and press `f` on it. It's left with 2000 alone, though the player's years were
   right too. The ticket asks for that, while SPEC.md says that hidden is never treated as proven
   absent. The screen still says "may be hidden" and "(or hidden?)", the box stays solved, and `u`
   brings the years back. Should `f` leave them?
4. **Ctrl-C loses a game without asking,** and prints nothing. So a player who didn't note a random
   box's number can't even deal it again. Should it print the level and the number?

## 2027-01-07, a second look
I found no bug. The four cases above are still open.

### What I tried
- Hints, swaps and the status line's story, in the built program, against a new model that reads the
  sketches off the screen and searches for right answers by itself. That came to 800 games, 200 of each
  level. Over 37,000 hints, of all six kinds, were true of every right answer, named a mistake in mine,
  and turned to the right sketch and building. About 6,800 swaps each put a nearest right answer on the
  plan and counted the changed buildings rightly, and 13,000 more were rightly refused. About 34,000
  stories had the right years, and "(or hidden?)" just where it belongs.
- The replay: its pace, solving twice, stopping it, and shrinking the window or opening a new box
  during it.
- A capital's gallery and list of buildings at each height from 24 to 45 rows. Shrinking the window
  and enlarging it again in the record, the gallery and each dialog, and with a hint or a piece in hand.
- `n` over unfinished work, keys and a resize during a deal, and 60 random capitals in a row. The
  slowest took 0.3 seconds, and the 15 that I started again by number opened on the same screen.
- 31 kinds of key sequence, such as the keypad, function keys, Ctrl, Alt and mouse reports. An arrow
  that arrives in two parts. Starting with six other values of TERM, and with LANG=C.

### For the owner to decide
These are small, and none loses work. For the first two, sort village 1 as A, C, B, D. Put the Bank at
middle 2-3, the Flats at middle 1 and the Shed at middle 4 for 1900 to 2000, and the Theater at front
3-4 for 1900 to 1966. Last, put the Works at front 1-2 for 1966 to 2000, which solves it.

1. **The key that stops the replay also makes its move,** in whichever year the replay has reached.
   Press Space at once, as one might to skip it. The Works now stand from 1900, and the box is unsolved.
   `u` puts that right. Should Space and Enter only stop the replay?
2. **A hint can offer a choice that the caption beside it rules out.** After that Space, press `h`. It
   says "In sketch A, the Works stood behind the Flats, or not at all.", while their caption is "not
   there". That's true, but a player who moves them to back 1-2 is then told "Sketch A has open sky
   where you have the Works." Of the 1,661 "or not at all" hints that I saw, 1,117 were beside "not
   there". Should the hint name the open sky first?
3. **The help says "Press any key.", but some keys don't close it,** such as Shift-Tab, Shift-→ and
   Ctrl-L. On the desk, Alt and a key act as the key alone, so Alt-Backspace takes a building off the plan.
