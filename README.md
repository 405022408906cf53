# Skylines Out of Order

A deduction puzzle for the terminal. A shoebox holds sketches of one city view, drawn over a century,
and only the oldest is dated. Put them in order, and place the buildings on a street plan until the
skylines that your answer implies match every sketch. Nearer buildings hide farther ones, so one that
you can't see may still be there.

```text
Sketch D, as 1950?         Your skyline ✓ matches     Your plan for 1950
                                                        1    2    3    Works
  ▲                          ▲                        └   ┘└   ┘└   ┘└────────┘
 /_\            /''''''\    /_\            /''''''\   ------ back street ------
│(└)│          ┌─HOTEL──┐  │(└)│          ┌─HOTEL──┐  Clock  2    3    Hotel
├┬┬┬┤          │╒═╕ ╭───╮  ├┬┬┬┤          │╒═╕ ╭───╮  └───┘└   ┘└   ┘└────────┘
│/MARKET\      │/=\ │≡≡≡│  │/MARKET\      │/=\ │≡≡≡│  ----- middle street -----
/\/\/\/\/\     /===\│≡≡≡│  /\/\/\/\/\     /===\│≡≡≡│    Market    3  Kiln Silo
│o│o││o│o│     │=∩=││≡∩≡│  │o│o││o│o│     │=∩=││≡∩≡│  └────────┘└   ┘└───┘└───┘
──1────2────3────4────5──  ──1────2────3────4────5──  ----- front street ------
```

## Running it
It needs a terminal of at least 80 by 24, and is easiest to read with 256 colors.

    stet build
    tmp/main            # the help, and then a random village
    tmp/main city 42    # a level (village, town, city or capital) and a box number

| Key | What it does |
|-|-|
| ← → and ↑ ↓ | Choose a year, and a building |
| `<` `>` | Move the sketch earlier or later |
| Tab | Show the sketches side by side, or go back |
| Enter | Pick up the building. The arrows move it, Enter puts it down and Esc cancels |
| Space | Stretch the building's span to this year, or trim this year off its end |
| `x` `u` `h` | Take the building off the plan, undo, get a hint |
| `n` `?` `q` | New box, help, quit |

## What's proved
- An answer is accepted exactly when its skylines equal every sketch, and the spots that are listed as
  differences are exactly those that differ.
- Each spot of a skyline shows the nearest standing building that fills it, and is sky only if none
  does. Which spots a building fills is only tested.
- On any plan, a building has one place and one unbroken span, and no two are on a lot at the same
  time. The plan refuses a placement only if it would share a lot.
- A building is never found to be absent from a sketch if any answer that reproduces all of the
  sketches has it standing there. That it's found absent when open sky rules it out is only tested.
- Moving sketches never loses or repeats one, and never moves the dated one.

## What's only tested
- That each box can be solved, and has just one order in which no building goes up twice. The dealer
  searches until its own count of orders is one, and tests check 44 boxes by trying every order. That
  the search ends isn't proved. The slowest of 800 boxes took 1.5 seconds.
- The keys, undo, the hints, and all that's put on the screen, including the marks and the wording.
