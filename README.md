# Skylines Out of Order

A deduction puzzle for the terminal. A shoebox holds sketches of one city view, drawn over a century,
and only the oldest is dated. Put them in order, and place the buildings on a street plan until the
skylines that your answer implies match every sketch. Nearer buildings hide farther ones, so one that
you can't see may still be there.

```text
Sketch D, as 1950?         Your skyline ✓ matches     Your plan for 1950
                                                        1    2    3    Works
  ▲                          ▲                        └   ┘└   ┘└   ┘└────────┘
 /_\            /''''''\    /_\            /''''''\   ------ back street ------
│(└)│          ┌─HOTEL──┐  │(└)│          ┌─HOTEL──┐  Clock  2    3    Hotel
├┬┬┬┤          │╒═╕ ╓───╖  ├┬┬┬┤          │╒═╕ ╓───╖  └───┘└   ┘└   ┘└────────┘
│/MARKET\      │/=\ │≡≡≡│  │/MARKET\      │/=\ │≡≡≡│  ----- middle street -----
/\/\/\/\/\     /===\│≡≡≡│  /\/\/\/\/\     /===\│≡≡≡│    Market    3  Kiln Silo
│o│o││o│o│     │=∩=││≡∩≡│  │o│o││o│o│     │=∩=││≡∩≡│  └────────┘└   ┘└───┘└───┘
──1────2────3────4────5──  ──1────2────3────4────5──  ----- front street ------
```

## Running it
It needs a terminal of at least 80 by 24, and is easiest to read with 256 colors. In a smaller window
the game waits, and you can only quit.

    stet build
    tmp/main            # the help, and then a random village
    tmp/main city 42    # a level (village, town, city or capital) and a box number

| Key | What it does |
|-|-|
| ← → and ↑ ↓ | Choose a year, and a building |
| `<` `>` | Move the sketch earlier or later |
| Tab | Show the sketches side by side, or go back |
| Enter | Pick up the building. The arrows move it, Enter puts it down and Esc cancels |
| Space | Stretch the building's span to this year, or trim this year off its end |
| `f` | Fit the building's span to the sketches: from the first that shows it to the last, with any years between |
| `x` `u` `h` | Take the building off the plan, undo, get a hint |
| `r` | Open the record of a solved box |
| `n` `?` `q` | New box, help, quit |
| Ctrl-C | Quit without asking, and print how to get this box again |

Any key that isn't one of its choices closes the help, the new-box choice or the quit question, though
Ctrl-C still quits and Ctrl-Z suspends. A terminal sends Alt and a key as Esc and that key, so those
count as two keys: the Esc closes what's open or stops the replay, and the other then acts as usual.
A key that the terminal library doesn't know, such as the keypad's 5 with Num Lock off, never reaches
the game.

Solving a box replays its century. If your next key would change the answer or pick up a building, it
only stops the replay, though `u` undoes as usual.

## The record
Most boxes have several right answers. Once yours is one of them, the record asks what they all agree
on. Each year in which a building may be hidden is a question, `?`, which you answer once. A place
ends in `~` if some right answer has the building on another street.

```text
                      1900 1933 1966 2000
  Building Stood at   A ✓  C ✓  B ✓  D ✓
  Bank     middle 2-3~ ▆▆▆  ▆▆▆   ░✓  ▆▆▆
  Flats    middle 1~   ▆▆▆  ▆▆▆  ▆▆▆  ▆▆▆
► Shed     middle 4~    ?  [ ~✗]  ?   ▆▆▆
```

| Key | What it does |
|-|-|
| `s` | Reply that every right answer has the building standing then, which is shown as `░` |
| `a` | Reply that none has, `·` |
| `c` | Reply that you can't tell, since they differ, `~` |
| Enter | Swap your answer for the nearest right one with the building on its next possible street |
| Space | On a `~` year, swap it for the nearest that has that year the other way |
| `r`, Tab or Esc | Go back to the desk |

The arrows, `u`, `n`, `?` and `q` work as on the desk.

## What's proved
The proofs cover the rules behind the screen, and don't rule out a panic. Which move each key makes is
only tested, and so is all that's drawn: the pictures, where the marks go, the sentences and the scores.
A right answer is any answer that reproduces every sketch.

- **Judging.** An answer is accepted exactly when its skylines equal every sketch. The spots that are
  listed as differences are exactly those that differ. With no piece in hand, a year gets ✓ just when
  its skyline equals its sketch.
- **Ticks.** If every year gets ✓, the box is solved, or putting down the piece in hand solves it. A
  year gets `!` just when the piece in hand would share a lot with another building in that year.
- **The view.** A building shows wherever it stands, unless one on a nearer street covers that spot,
  and there's sky only where none stands. A building only shows above its own lots.
- **The plan.** A building has one place and one unbroken span, and no two are on a lot at the same
  time. A placement is refused only if it would share a lot. Placing or removing a building leaves
  the others as they were, and adds no other.
- **Hidden buildings.** If any right answer has a building standing in a sketch, its caption there is
  "in view" or "may be hidden". It's found absent just when the sketch doesn't show it, and has open
  sky where some of it would be, on whichever lot it could have stood.
- **Boxes.** Every box that's dealt can be solved with its own pieces. It has just one order in which
  no building goes up twice. Every right answer has that order, and the box is dealt in another. The
  dealer tries histories until one passes its checks. It's proved that those checks are enough, but
  not that the dealer ever finds one.
- **Hints.** There's a hint just when your answer is wrong. It names a mistake that your answer has and
  no right answer has, and it's about the order until that's right. It agrees with the caption beside
  it, so "behind another, or not at all" is only offered for a building that may be hidden, and open
  sky is only named for one that's not there.
- **Moves.** No move or undo loses or repeats a sketch or a piece, or moves the dated sketch. The year,
  the selection and every span stay inside the box. Apart from a swap in the record, a move changes no
  building but the one that's selected or in hand. Carrying a piece keeps its span.
- **Refusals.** Moving a sketch, putting a piece down, and stretching or trimming a span are refused
  only if they would shift the dated sketch, share a lot or break a span. A move that's refused
  changes nothing.
- **Undo.** It restores your answer as it was before the last change. If that changes the plan, you're
  never left among the side-by-side sketches, where you couldn't see it.
- **A win.** The first key after you solve a box never changes your answer or picks up a piece, unless
  it's `u`. That other keys still act at once is only tested.
- **Fits.** After a fit, the building stands from the first sketch that shows it to the last, and
  nothing else in your answer has changed. A fit is one move, or none if the years already fit. It's
  refused just when the building isn't on the plan or would share a lot. A solved box stays solved. The
  refusal points to the other building's years just when the year that it names is before that
  building's first sighting or after its last. If the order is right, and one right answer has all of
  your places, every refusal over a lot does. Once the order is right, every right answer has the
  building standing in all of its fitted years, though some may have it standing longer, hidden.
- **The record.** It's only open while the box is solved. It finds that a building stood in a year if
  every right answer says so, that it was absent if none does, and otherwise that you can't tell. It
  finds a street possible just when some right answer has the building there. Those findings, and the
  questions, are the same whichever right answer is yours.
- **Replies.** A question takes the first reply to it and no other, and other years take none. No key
  changes or loses a reply, except by opening a new box. Marking it right or wrong is only tested.
- **Swaps.** A swap leaves the box solved, with the record open on the same year and building. The
  search for one succeeds just when some right answer has the building on another street, or has that
  year the other way. For a street, it takes the next possible one. Of the right answers with that
  street or that year, it finds the one that changes the fewest buildings, then moves the fewest, and
  then adds or drops the fewest years. That your plan then becomes the answer that was found is only
  tested, as is when a swap is refused.
- **A small window.** No key that's pressed at "Enlarge the window." changes your answer, the year, the
  selection, a piece in hand or a hint. There `q` never quits with unfinished work unless you then
  answer `y`. What counts as unfinished work, which sizes get that message, and that an open dialog
  waits are only tested.

## What's only tested
- The words. Tests find every right answer to some dealt boxes by trial, read the hints, the captions
  and "(or hidden?)" off the screen, and check them against each answer.
- That the record is quick. A script times its keys on a capital, against a limit of half a second.
  Its searches have been run once on every box that can come up at random, from six answers to each,
  and none took more than 25 ms.
- That fitting each piece solves a box, once the order and the places are right and each piece was put
  down in a year when it stood. Tests try random villages, and a script does it on a capital, against
  the same half second. Two buildings that share a lot and have each other's years block each other's
  fits, until you trim the years that the refusal points to.
- That the game can be played without color: two skylines that differ never have the same characters.
  A test tries every way to fill a lot.
- That a level and a number still deal the same box. 32 boxes are recorded.
- That the dealer finds a box, that a box has its level's number of pieces and a building that hides
  and returns, and that a player's moves can reach its answer. Tests check 44 boxes. Every box that
  can come up at random, 1 to 9999 of each level, has been dealt once, and the slowest took 1.8 seconds.
- That any other key closes a dialog and changes nothing else, and that Ctrl-C names the box that was
  open. Tests draw keys for both, and a script reads Ctrl-C's line off a real terminal.
- Which move each key makes, where the arrows take the year, the selection or a piece in hand, and
  all that's drawn.
