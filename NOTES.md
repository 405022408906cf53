# Notes

## Rules that must always hold
1. If my answer reproduces every sketch exactly, it's accepted, whatever history the box was made
   from. If it doesn't, it isn't, and the marks show just where it differs. No difference
   is one of color alone.
2. A nearer building hides a farther one, and nothing else hides it.
3. Each building stands in one place for one unbroken span, and no two are on a lot at the same time.
4. The game never tells me that a building was absent when it could have been hidden.
5. Sorting never loses or repeats a sketch, and the dated one stays put.
6. Every box can be solved, and its order can be worked out without guessing.
7. What a hint tells me is true of every right answer.
8. A move that's refused changes nothing, and no move leaves the box's years or pieces.
9. A level and a number always deal the same box.
10. If every year shows ✓, the box is solved, or putting down the piece in hand solves it.
11. No key changes my game while the window is too small to show it.
12. The record is exact about every right answer, and its questions, truths and possible streets
    don't depend on which one is mine.
13. A swap always leaves the box solved.
14. Each question is scored once.
15. After a fit, the building stands in every year whose sketch shows it.
16. A fit changes nothing in my answer but the selected building's years.
17. The first key after I solve a box never changes my answer or picks up a piece, unless it's `u`.
18. A hint never offers a choice that the caption beside it rules out.
19. Once the order and every place are right, a fit that's refused always says that the other
    building's years may need trimming.

## Other rules
- The dated view is the oldest, of 1900.
- The years in which sketches were drawn are known and evenly spaced, though not which sketch is from
  which. An answer gives the first and last of those years in which each building stood.
- The second-oldest sketch may look just like the dated one, as in village 1.
- The view has no perspective. A sketch shows a building's lot, but only overlaps show its street.
- A building's looks, and a sketch's letter, are no clue to its age.
- Spans belong to years and not to sketches, so moving a sketch leaves the plan as it is.
- A move that would share a lot or break a span is refused, with the reason. Trimming a span's only
  year takes the building off the plan.
- `f` fits the selected building's span to the sketches, in their present order: it runs from the first
  that shows the building to the last, whether or not its street and lot are right. Nothing else fits it.
- A fit keeps the years between two sightings, even over open sky, with no warning. It drops the "may
  be hidden" years before the first sighting and after the last.
- A fit is one move, or none if the years already fit. The year and the selection stay, unless it
  solves the box and so starts the replay. It's refused if the building isn't on the plan, or would
  share a lot. `f` does nothing with a piece in hand, in the gallery or in the record.
- A fit that would share a lot names another building and a year. If that year is before the first
  sketch that shows that building, or after the last, in my present order, it adds "Its years may
  need trimming." No other refusal does, including those of Enter and Space.
- The plan never changes behind the gallery. Undoing a change to it there turns back to the desk.
- The skyline and the ✓ and ✗ marks follow a piece in hand. The score only counts what has been put
  down.
- A year in which the piece in hand would share a lot with another building has `!` in place of ✓ or
  ✗, whether or not the pictures agree. On the desk, that year's skyline is titled "! lot taken".
- "Not there" is only said when the sketch has open sky where some of the building would be.
  Otherwise an unseen building "may be hidden", even if more reasoning could rule that out.
- Every building in a box shows in some sketch, and at least one is hidden between two sightings.
- A box is never dealt in the right order.
- A hint is about the order until that's right, and only says what the sketches show. Hints are free.
- A hint only says "behind the Flats, or not at all" of a building that "may be hidden". If its
  caption is "not there", it says that the sketch has open sky where I have it.
- Solving a box plays its century through once. The answer can still be changed afterward.
- While the status line says "Your answer reproduces every sketch", during the replay or after it,
  Space, Enter, `x`, Delete, Backspace, `f` and the keys that move a sketch only stop the replay and
  bring back the selected building's story. That's no move to undo. Other keys act at once.
- Only a solved box has a record. `r` is refused before that, and does nothing with a piece in hand.
- The record is the desk with another timeline, so the plan above it is still my own answer. Leaving
  it always leads to the desk, even if it was opened from the gallery.
- An undo in the record turns to the year and the building of the move that it takes back, as on the
  desk. The record stays open if the box is still solved, whether or not that move was a swap.
- Each "may be hidden" is a question. It takes one reply, which no undo takes back, and which lasts
  until a new box is opened. The year's caption stays "may be hidden", whatever the truth is.
- A swap changes the fewest buildings that it can, then moves the fewest to another street, and then
  adds or drops the fewest years in all. Those are the years of the sketches, so each counts as one.
  The number that it reports includes the selected building. It's one move, and starts no replay.
- If a box's number is too long to fit beside the record's score, the title leaves out the game's name.
- Nothing is saved. Work is unfinished if an unsolved box has moves, or if the record has some replies
  and some questions left, even while it's closed. Then `q` asks first, and `n` warns. Ctrl-C doesn't
  ask, and exits with 130.
- Once the terminal is put back, Ctrl-C prints one line on standard error, for the box that was open:
  "To get this box again, start with `town 7`." `q` prints nothing, and nor does a signal.
- Any key that isn't one of its choices closes the help, the new-box choice or the quit question, and
  does nothing else. That includes Shift-Tab and Ctrl-L, but Ctrl-C still quits and Ctrl-Z still
  suspends. A paste isn't a key.
- A window under 80 columns or 24 rows shows three lines that say so, with no help or new-box choice
  over them. Every key but `q` and Ctrl-C is ignored, even Ctrl-Z, and isn't kept for later.
- There `q` closes the help or the new-box choice, and then quits or asks. The question shows at any
  size, even if it was opened before the window shrank. `y` quits, and any other key closes it.
- Once the window fits, all is as it was left, with any piece in hand, hint or open dialog. Only the
  replay of a solved box runs on meanwhile.
