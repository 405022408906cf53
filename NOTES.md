# Notes

## Rules that must always hold
1. If my answer reproduces every sketch exactly, it's accepted, whatever history the box was made
   from. If it doesn't, it isn't, and the marks show just where it differs. No difference is one of
   color alone.
2. If every year shows ✓, the box is solved, or putting down the piece in hand solves it.
3. A nearer building hides a farther one, and nothing else hides it.
4. Each building stands in one place for one unbroken span, and no two are on a lot at the same time.
5. The game never tells me that a building was absent when it could have been hidden.
6. Every box can be solved, and its order can be worked out without guessing.
7. A level and a number always deal the same box.
8. What a hint tells me is true of every right answer, and it never offers a choice that the caption
   beside it rules out.
9. No move loses or repeats a sketch, shifts the dated one, or leaves the box's years or pieces. A move
   that's refused changes nothing.
10. After a fit, the selected building stands in every year whose sketch shows it, and nothing but its
    years has changed in my answer.
11. Once the order and every place are right, a fit that's refused always says that the other
    building's years may need trimming.
12. The first key after I solve a box never changes my answer or picks up a piece, unless it's `u`.
13. No key changes my game while the window is too small to show it.
14. The record is exact about every right answer, and its questions, truths and possible streets
    don't depend on which one is mine. Each question is scored once.
15. A swap always leaves the box solved.

## Other rules

### Boxes and sketches
- The sketches' years are known and evenly spaced, though not which sketch is from which. An answer
  gives the first and last of those years in which each building stood.
- The second-oldest sketch may look just like the dated one.
- The view has no perspective. A building's looks, and a sketch's letter, are no clue to its age.
- Every building in a box shows in some sketch, and at least one is hidden between two sightings.
- "Not there" is only said when the sketch has open sky where some of the building would be, on
  whichever lot it could have stood. Otherwise an unseen building "may be hidden", even if more
  reasoning could rule that out.

### Moves and marks
- Delete and Backspace do what `x` does, and `,` and `.` what `<` and `>` do.
- Spans belong to years and not to sketches, so moving a sketch leaves the plan as it is.
- Carrying a piece keeps its span. Trimming a span's only year takes the building off the plan. Apart
  from a swap, a move changes no building but the selected one.
- Moving a sketch, putting a piece down, and stretching or trimming a span are refused, with the
  reason, just when they would shift the dated sketch, share a lot or break a span.
- An undo turns to the year and the building of the move that it takes back. If that changes the plan
  behind the gallery, or unsolves the box behind the record, it turns to the desk.
- The skyline and the marks follow a piece in hand, but the score only counts what has been put down.
  A year in which that piece would share a lot has `!` in place of ✓ or ✗, whether or not the pictures
  agree, and its skyline is titled "! lot taken".

### Fits
- Only `f` fits a span. It goes by the sketches' present order, whether or not the building's place is
  right. It keeps the years between two sightings, even over open sky, with no warning, and drops the
  "may be hidden" years outside them.
- A fit is one move, or none if the years already fit. The year and the selection stay, unless it
  starts the replay. `f` does nothing with a piece in hand, in the gallery or in the record.
- A fit is refused just when the building isn't on the plan, or would share a lot. Then it names the
  other building and a year, and adds "Its years may need trimming." if that year is before that
  building's first sighting or after its last. No other refusal adds that.

### Hints
- Hints are free. A hint is about the order until that's right, and only says what the sketches show.
  Of a building that's "not there", it says that the sketch has open sky where I have it.

### A win
- The replay plays once, and the answer can still be changed afterward.
- A move's key only stops the replay for as long as the status line says "Your answer reproduces every
  sketch", even once the century is over. It brings back the selected building's story, and is no move
  to undo. Other keys act at once, though one with a modifier leaves the replay running.

### The record
- `r` is refused until the box is solved, and does nothing with a piece in hand.
- The record is the desk with another timeline, so the plan above it is still my own answer. Leaving
  it leads to the desk, even if it was opened from the gallery.
- No undo takes back a reply, which lasts until a new box is opened. The year's caption stays "may be
  hidden", whatever the truth is.
- A swap changes the fewest buildings that it can, then moves the fewest to another street, and then
  adds or drops the fewest of the sketches' years in all. The number that it reports includes the
  selected building. It's one move, keeps the year and the selection, and starts no replay.
- If a box's number is too long to fit beside the record's score, the title leaves out the game's name.

### Dialogs and quitting
- Work is unfinished if an unsolved box has moves, or if the record has some replies and some questions
  left, even while it's closed. Then `q` asks first, and `n` warns.
- A key that closes a dialog does nothing else. Shift-Tab and Ctrl-L count, but a paste isn't a key.
- Ctrl-C exits with 130. Once the terminal is put back, it prints one line on standard error, for the
  box that was open: "To get this box again, start with `town 7`." `q` prints nothing, and nor does a
  signal.

### A window that's too small
- It shows three lines that say so, with no help or new-box choice over them. Every key but `q` and
  Ctrl-C is ignored, even Ctrl-Z, and isn't kept for later.
- There `q` closes the help or the new-box choice, and then quits or asks. The question shows at any
  size, even if it was opened before the window shrank. `y` quits, and any other key closes it.
- Once the window fits, all is as it was left, with any piece in hand, hint or open dialog. Only the
  replay of a solved box runs on meanwhile.
