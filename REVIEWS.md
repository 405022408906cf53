# Reviews

## 2027-01-07, after `f` was added
I found no bug in the program. One sentence of README.md was false, as the first case below shows.

### What I tried
- I played the built program on a terminal beside a separate model, which reads the sketches off the
  screen and finds right answers by itself. That came to about 700 boxes, from every level and up to
  the largest number, and over 300,000 keys. Each game had random moves, a solution by `f`, replies and
  swaps in the record, and then more random moves and undos. After each key, the skylines, marks,
  timeline, captions, refusals and scores agreed with the model. It didn't check hints, or that a swap
  is the nearest. I only read the code for those.
- `f` twice, on a solved box, with a piece in hand, in the gallery, in the record and in each dialog.
  Spoiling a solved box, and getting it back with `u`.
- Windows from 0 by 0 to 300 by 100, NO_COLOR, pasted text, bytes that aren't text, Ctrl-C, Ctrl-Z,
  SIGTERM, SIGHUP, bad arguments and no terminal.
- 5,000 moves on a capital. A key then took 40 ms, and the program 170 MB.

### For the owner to decide
Each of these is as NOTES.md says, but could trouble a player.

1. **Two buildings can block each other's fits.** In village 31 as dealt, put down and fit the Bank at
   front 3-4, the Inn at front 1, the Market at middle 4-5, the Offices at front 4-5 and the Works at
   back 3-4. Then sort it as A, D, C, B. The order and every place are now right, but `f` on the Bank
   says "You have the Offices on that lot in 2000.", and on the Offices "You have the Bank on that lot
   in 1933." No number of fits solves it, and the player may move a building that's in the right
   place. Taking the Bank off, fitting the rest and putting it back in 2000 does solve it. Should the
   refusal say that the other building's years may be what's wrong?
2. **A fit can add a year whose sketch has open sky there.** In village 1 as dealt, put the Works at
   front 1-2 and press `f`. They stand from 1933 to 2000, though the caption for 1966 is "not there",
   and the ticket says that they lose such a year. That would break their span. The status line gives
   no warning, and the year's ✗ looks like any other. Should `f` refuse, or say that the order is wrong?
3. **A fit drops years in which the building may be hidden.** Solve village 1 with the Shed at middle 4
   from 1900 to 2000, and press `f` on it. It's left with 2000 alone, though the player's years were
   right too. The ticket asks for that, while SPEC.md says that hidden is never treated as proven
   absent. The screen still says "may be hidden" and "(or hidden?)", the box stays solved, and `u`
   brings the years back. Should `f` leave them?
4. **Ctrl-C loses a game without asking,** and prints nothing. So a player who didn't note a random
   box's number can't even deal it again. Should it print the level and the number?
