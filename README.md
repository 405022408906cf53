# Skylines Out of Order

A deduction puzzle for the terminal. A shoebox holds sketches of one city view, drawn over a century,
and only the oldest is dated. Put them in order, and place the buildings on a street plan until the
skylines that your answer implies match every sketch. Nearer buildings hide farther ones, so one that
you can't see may still be there.

```text
Sketch D, as 1950?         Your skyline ✓ matches     Your plan for 1950
                                                        1    2    3    Works
  ▲                          ▲                        └   ┘└   ┘└   ┘└────────┘
 /_\            /''''''\    /_\            /''''''\   ------ back street ------
│(└)│          ┌─HOTEL──┐  │(└)│          ┌─HOTEL──┐  Clock  2    3    Hotel
├┬┬┬┤          │╒═╕ ╓───╖  ├┬┬┬┤          │╒═╕ ╓───╖  └───┘└   ┘└   ┘└────────┘
│/MARKET\      │/=\ │≡≡≡│  │/MARKET\      │/=\ │≡≡≡│  ----- middle street -----
/\/\/\/\/\     /===\│≡≡≡│  /\/\/\/\/\     /===\│≡≡≡│    Market    3  Kiln Silo
│o│o││o│o│     │=∩=││≡∩≡│  │o│o││o│o│     │=∩=││≡∩≡│  └────────┘└   ┘└───┘└───┘
──1────2────3────4────5──  ──1────2────3────4────5──  ----- front street ------
```

## Running it
It needs a terminal of at least 80 by 24, and is easiest to read with 256 colors. In a smaller window
the game waits, and you can only quit.

    stet build
    tmp/main            # the help, and then a random village
    tmp/main city 42    # a level (village, town, city or capital) and a box number

| Key | What it does |
|-|-|
| ← → and ↑ ↓ | Choose a year, and a building |
| `<` `>` | Move the sketch earlier or later |
| Tab | Show the sketches side by side, or go back |
| Enter | Pick up the building. The arrows move it, Enter puts it down and Esc cancels |
| Space | Stretch the building's span to this year, or trim this year off its end |
| `f` | Fit the building's span to the sketches: from the first that shows it to the last, with any years between |
| `x` `u` `h` | Take the building off the plan, undo, get a hint |
| `r` | Open the record of a solved box |
| `n` `?` `q` | New box, help, quit |

## The record
Most boxes have several right answers. Once yours is one of them, the record asks what they all agree
on. Each year in which a building may be hidden is a question, `?`, which you answer once. A place
ends in `~` if some right answer has the building on another street.

```text
                      1900 1933 1966 2000
  Building Stood at   A ✓  C ✓  B ✓  D ✓
  Bank     middle 2-3~ ▆▆▆  ▆▆▆   ░✓  ▆▆▆
  Flats    middle 1~   ▆▆▆  ▆▆▆  ▆▆▆  ▆▆▆
► Shed     middle 4~    ?  [ ~✗]  ?   ▆▆▆
```

| Key | What it does |
|-|-|
| `s` | Reply that every right answer has the building standing then, which is shown as `░` |
| `a` | Reply that none has, `·` |
| `c` | Reply that you can't tell, since they differ, `~` |
| Enter | Swap your answer for the nearest right one with the building on its next possible street |
| Space | On a `~` year, swap it for the nearest that has that year the other way |
| `r`, Tab or Esc | Go back to the desk |

The arrows, `u`, `n`, `?` and `q` work as on the desk.

## What's proved
The proofs are about calls that return. They don't rule out a panic, and they stop short of the screen.

- **Judging.** An answer is accepted exactly when its skylines equal every sketch. The spots that are
  listed as differences are exactly those that differ, and with no piece in hand, a sketch gets ✓ just
  when the judge says that it matches. Where the marks are drawn, and the score, are only tested.
- **Ticks.** If every year gets ✓, the box is solved, or the piece in hand can be put down, and that
  solves it. A year gets `!` just when the piece in hand would share a lot with another building in
  that year. That the timeline and the skyline's title show these marks is only tested.
- **The view.** A building shows wherever it stands, unless one on a nearer street covers that spot,
  and there's sky only where none stands. A building is only drawn above its own lots. Its shape
  there is only tested.
- **The plan.** A building has one place and one unbroken span, and no two are on a lot at the same
  time. A placement is refused only if it would share a lot. Placing or removing a building leaves
  the others as they were, and adds no other.
- **Hidden buildings.** If any right answer has a building standing in a sketch, its caption there is
  "in view" or "may be hidden". It's found absent just when it isn't seen, and there's open sky in its
  way on every lot that the sketches allow. That the screen shows the caption for the right sketch
  and building is only tested.
- **Boxes.** Every box that's dealt can be solved with its own pieces. It has just one order in which
  no building goes up twice, every right answer has that order, and it isn't dealt in it. The dealer
  searches until a history passes its checks, which run on every deal. What's proved is that those
  checks are enough, and not that the search ends.
- **Hints.** There's a hint just when the answer is wrong. On a dealt box, after any keys, the mistake
  that it names is one that the player's answer has and no right answer has, and it's about the order
  until that's right. The sentence that puts it into words is only tested.
- **Moves.** No move or undo loses or repeats a sketch or a piece, or moves the dated sketch. The year,
  the selection and every span stay inside the box. A move changes no building but the one that's
  selected or in hand, unless it's one of the record's swaps, and carrying a piece keeps its span.
  Moving a sketch, putting a piece down or changing a span is refused only if it would shift the
  dated sketch, share a lot or break a span, and then it changes nothing in the game. Undo restores
  the answer as it was before the last change, if there was one. A key that changes the plan never
  leaves you among the side-by-side sketches, where you couldn't see that.
- **Fits.** After a fit, the building stands in every year whose sketch shows it, and its span begins
  and ends with such a year. Its street and lot, the other buildings and the order stay as they were,
  and if its years do too, there's no move to undo. A fit is refused just when the building isn't on
  the plan or would share a lot, and then changes nothing. Once the order is right, every right answer
  has the building standing in all of its fitted years, and a solved box stays solved. That only `f`
  on the desk makes a fit, and what the screen shows afterward, are only tested.
- **The record.** It's only open while the box is solved. On a dealt box, the truth that a reply is
  marked against, and the streets that are found possible for a building, are exact about every right
  answer that the box's pieces and years allow. So they're the same whichever one is yours, as are
  the questions. The signs and sentences that show them are only tested.
- **Replies.** A question takes the first reply to it and no other, and other years take none. No
  key changes or loses a reply, except by opening a new box. Adding up the score is only tested.
- **Swaps.** A swap leaves a dealt box solved, with the record open on the same year and building.
  The search for one finds an answer just when some right answer has the building on another street,
  or has that year the other way. It takes the next possible street, and no such answer changes fewer
  buildings, then moves fewer, and then adds or drops fewer years. That Enter and Space ask for the
  selected building and year, when they refuse, and the number that they report are only tested.
- **A small window.** No key that's pressed at "Enlarge the window." changes your answer, the year, the
  selection, a piece in hand or a hint, and there `q` never quits an unsolved box with moves unless
  you then answer `y`. Which sizes get that message, that an open dialog waits, and that `q` asks
  about a half-answered record are only tested.

## What's only tested
- The words. Tests find every right answer to some dealt boxes by trial, read the hints, the captions
  and "(or hidden?)" off the screen, and check them against each answer.
- That the record is quick. A script times its keys on a capital, against a limit of half a second.
  Its searches have been run once on every box that can come up at random, from six answers to each,
  and none took more than 25 ms.
- That fitting each piece solves a box, once the order and the places are right. Tests try random
  villages, and a script does it on a capital, against the same half second.
- That the game can be played without color: two skylines that differ never have the same characters.
  A test tries every way to fill a lot.
- That a level and a number still deal the same box. 32 boxes are recorded.
- That the dealer finds a box, that a box has its level's number of pieces and a building that hides
  and returns, and that a player's moves can reach its answer. Tests check 44 boxes. Every box that
  can come up at random, 1 to 9999 of each level, has been dealt once, and the slowest took 1.8 seconds.
- Which move each key makes, where the arrows take the year, the selection or a piece in hand, and
  all that's drawn.
