# Skylines Out of Order

This is a deduction puzzle for the terminal. A shoebox holds sketches of one city view, drawn over a
century, and only the oldest is dated. You put them in order, and place the buildings on a street plan
until the skylines that your answer implies match every sketch. Any answer that does so is right.

Each building went up once and came down at most once, and no two had a lot at the same time. Nearer
buildings hide farther ones, so one that you can't see may still be there.

## Running it
You need a terminal of at least 80 by 24, and the game is easiest to read with 256 colors. In a smaller
window it waits, and you can only quit.

    stet build
    tmp/main            # the help, and then a random village
    tmp/main city 42    # a level (village, town, city or capital) and a box number

Nothing is saved, but a level and a number always deal the same box.

The game opens on the desk. At the top are one sketch, the skyline that your answer gives for that
year, and your plan of three streets with five lots each. Below them, a timeline has each building's
years, and marks each year ✓ or ✗.

```text
Sketch D, as 1950?         Your skyline ✓ matches     Your plan for 1950
                                                        1    2    3    Works
  ▲                          ▲                        └   ┘└   ┘└   ┘└────────┘
 /_\            /''''''\    /_\            /''''''\   ------ back street ------
│(└)│          ┌─HOTEL──┐  │(└)│          ┌─HOTEL──┐  Clock  2    3    Hotel
├┬┬┬┤          │╒═╕ ╓───╖  ├┬┬┬┤          │╒═╕ ╓───╖  └───┘└   ┘└   ┘└────────┘
│/MARKET\      │/=\ │≡≡≡│  │/MARKET\      │/=\ │≡≡≡│  ----- middle street -----
/\/\/\/\/\     /===\│≡≡≡│  /\/\/\/\/\     /===\│≡≡≡│    Market    3  Kiln Silo
│o│o││o│o│     │=∩=││≡∩≡│  │o│o││o│o│     │=∩=││≡∩≡│  └────────┘└   ┘└───┘└───┘
──1────2────3────4────5──  ──1────2────3────4────5──  ----- front street ------
```

## Your first box
Start the game with `tmp/main village 1`, and begin with the order.

1. Press `Tab` `↑` `↑` to see the sketches side by side, with the Theater selected. It's "in view" in
   A, B and C, but "not there" in D, which has open sky in its place. A is dated 1900, and the Theater
   can't have gone up twice, so D is the last.
2. Press `↓` to select the Works. They're in B and D but not in C, so C can't be between those two.
   It has to come before B.

```text
► Sketch A, dated 1900       Sketch B, as 1933?         Sketch C, as 1966?
                                  ╓╖
┌╨─╨┐        ╭──╮          ┌╨─╨┐  ║║    ╭──╮          ┌╨─╨┐        ╭──╮
│▪ ▪│  ┌──╭──╯**╰──╮       /|/|/|/║║┐╭──╯**╰──╮       │▪ ▪│  ┌──╭──╯**╰──╮
│▪ ▪│┌─┘BA│THEATER!│       │  WORKS ││THEATER!│       │▪ ▪│┌─┘BA│THEATER!│
│▪ ▪│├╥╥╥╥│*)(**)(*│       │## ## ##││*)(**)(*│       │▪ ▪│├╥╥╥╥│*)(**)(*│
│▪∩▪││║║║∩│*│∩∩∩∩│*│       │## ∩∩ ##││*│∩∩∩∩│*│       │▪∩▪││║║║∩│*│∩∩∩∩│*│
─── Works: not there ────  ──── Works: in view ─────  ─── Works: not there ────
```

3. Press `→` `>` `Tab` to choose B, move it later and go back to the desk. The order is now A, C, B, D.

Next, place the buildings. A sketch shows which lots a building had, and what it overlaps tells you
about its street. Enter picks one up, at front 1 if it's new. The arrows carry it, Enter puts it down,
and `f` fits its years to the sketches that show it.

4. Nothing covers the Works, so try them at front 1-2, with `Enter` `Enter` `f`. The status line says
   "Your Works: built 1933-1966, still standing in 2000."
5. Nothing covers the Theater either. Put it at front 3-4, with `↑` `Enter` `→` `→` `Enter` `f`.
6. Put the Shed at middle 4, with `↑` `Enter` `↑` `→` `→` `→` `Enter` `f`. Only D shows it, but it may
   have been behind the Theater all along, so the game says "built 1966-2000 (or hidden?)".
7. The Flats show behind the Works. Put them at middle 1, with `↑` `Enter` `↑` `Enter` `f`. B gets a ✓.
8. The Bank is behind both the Works and the Theater, which together hide all of it in B. Put it at
   middle 2-3, with `↑` `Enter` `↑` `→` `Enter` `f`. The top line says "Solved! 4 of 4 match".

Solving a box replays its century. If your next key would change the answer or pick up a building, it
only stops the replay, though `u` undoes as usual.

## The keys
| Key | What it does |
|-|-|
| ← → and ↑ ↓ | Choose a year, and a building |
| `<` `>` | Move the sketch earlier or later |
| Tab | Show the sketches side by side, or go back |
| Enter | Pick up the building. The arrows move it, Enter puts it down and Esc cancels |
| Space | Stretch the building's span to this year, or trim this year off its end |
| `f` | Fit the building's span to the sketches: from the first that shows it to the last, with any years between |
| `x` `u` `h` | Take the building off the plan, undo, get a hint |
| `r` | Open the record of a solved box |
| `n` `?` `q` | New box, help, quit |
| Ctrl-C | Quit without asking, and print how to get this box again |

Any key that isn't one of its choices closes the help, the new-box choice or the quit question, though
Ctrl-C still quits and Ctrl-Z suspends. A terminal sends Alt and a key as Esc and that key, so those
count as two keys: the Esc closes what's open or stops the replay, and the other then acts as usual.
A key that the terminal library doesn't know, such as the keypad's 5 with Num Lock off, never reaches
the game.

## The record
Most boxes have several right answers. Once yours is one of them, the record asks what they all agree
on. Each year in which a building may be hidden is a question, `?`, which you answer once. A place
ends in `~` if some right answer has the building on another street.

```text
                      1900 1933 1966 2000
  Building Stood at   A ✓  C ✓  B ✓  D ✓
  Bank     middle 2-3~ ▆▆▆  ▆▆▆   ░✓  ▆▆▆
  Flats    middle 1~   ▆▆▆  ▆▆▆  ▆▆▆  ▆▆▆
► Shed     middle 4~    ?  [ ~✗]  ?   ▆▆▆
```

| Key | What it does |
|-|-|
| `s` | Reply that every right answer has the building standing then, which is shown as `░` |
| `a` | Reply that none has, `·` |
| `c` | Reply that you can't tell, since they differ, `~` |
| Enter | Swap your answer for the nearest right one with the building on its next possible street |
| Space | On a `~` year, swap it for the nearest that has that year the other way |
| `r`, Tab or Esc | Go back to the desk |

The arrows, `u`, `n`, `?` and `q` work as on the desk.

## What's proved
`stet prove` checks these rules for every box and every answer. They're about the game behind the
screen, and don't rule out a panic.

- **Judging.** An answer is accepted just when its skylines equal every sketch. If every year gets ✓,
  the box is solved, or putting down the piece in hand solves it.
- **The town.** A building has one place and one unbroken span, and never shares a lot. It shows
  wherever it stands, unless one on a nearer street hides it.
- **Hidden buildings.** If any right answer has a building standing in a sketch, its caption there is
  "in view" or "may be hidden".
- **Boxes.** Every box that's dealt can be solved. It has just one order in which no building goes up
  twice. Every right answer has that order, and the box is dealt in another.
- **Hints.** There's a hint just when your answer is wrong. It names a mistake that your answer has and
  no right answer has, and it agrees with the caption beside it.
- **Moves.** No move loses a sketch or a piece, or shifts the dated sketch. One that's refused changes
  nothing, and undo restores your answer as it was before the last change.
- **Fits.** A fit gives a building the years from its first sighting to its last, changes nothing else
  in your answer, and leaves a solved box solved. If your order is right, and one right answer has all
  of your places, a fit that's refused over a lot always points to the other building's years.
- **The record.** What it finds of years and streets is exactly what the right answers say, whichever
  of them is yours. Each question takes one reply, and a swap leaves the box solved. The search for a
  swap finds the nearest right answer that will do, if there is one.
- **Stray keys.** The first key after a win never changes your answer or picks up a piece, unless it's
  `u`. Nor does any key while the game says "Enlarge the window."

## What's only tested
`stet test --scripts` checks these on examples and on random input.

- Tests check which move each key makes, the dialogs, what counts as unfinished work, which windows
  are too small, and the line that Ctrl-C prints. One plays "Your first box".
- They check all that's drawn: the pictures, where the marks go, the sentences and the scores. For some
  boxes they find every right answer by trial, and compare the words on the screen with each.
- They check that a reply is marked right or wrong, when a swap is refused, and that your plan becomes
  the answer that the search found.
- They check that fitting each piece solves a box, once the order and the places are right and each
  piece was put down in a year when it stood.
- A test tries every way to fill a lot, to check that skylines that differ also differ without color.
- Tests deal 44 boxes, and check that each has its level's number of pieces, a building that hides and
  returns, and an answer that a player's moves can reach. 32 boxes are recorded, so that they never
  change. Every box that can come up at random has been dealt once, and the slowest took 1.8 seconds.
- Scripts time the fits and the record's keys on a capital, against a limit of half a second.
