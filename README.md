# Scent Under the Snow

A search tactics game for the terminal. Scented packs lie buried in a snowfield, and you have twelve
turns to dig them all up with a dog and two handlers. Scent drifts downwind, sinks down slopes, pools
in hollows and adds up where plumes overlap. The wind shifts every turn. Afterward, the debrief steps
through your clues, and shows what each one ruled out and which packs the dog was really smelling.

## Playing

It needs a terminal of at least 80 by 24, and looks best with 256 colors.

    stet build
    tmp/main
    tmp/main --course exam --field 7

The courses are `puppy` (2 packs), `patrol` (3) and `exam` (5). A course and a field number always
give the same day, so you can pass a good one on.

| Key | What it does |
|-|-|
| Arrows or `hjkl` | Walk. A step costs 1 effort, or 2 into powder `~` and 3 into deep powder `≈` |
| Tab or `1` `2` `3` | Choose the dog (10 effort a turn), Ana or Ben (6 each) |
| Space | The dog sniffs (3), or a handler probes their own square (1) |
| `d` | A handler digs (4) |
| `e` | End the turn |
| `m` | Change the map: helper, nose, readings or heights |
| `?`, `q` | Help, quit |

The dog can smell the yellow squares. On the helper map, a blank square is cleared, `•` may hold a
pack, a digit is the chance in ten, and `!` is certain. Handlers are slow, so start them walking early.

## What's proved

- The packs never move, and the wind changes only when a turn is ended.
- Every reading is the sum of what each pack sends to that square in that turn's wind. How much one
  pack sends is only tested.
- Every probe and dig is right about its square.
- The helper map clears a square only when no placement of the packs that fits the clues puts one
  there. So it never clears a square that really holds a pack.
- A step costs what its snow asks, nobody spends effort that they don't have, and an order that's
  refused leaves the search as it was.

## What's only tested

- The shapes of plumes, and the effect of slopes and hollows.
- That the helper clears every square that it can, and that its counts and chances are exact. These
  are compared with trying every placement, for two packs on the whole field and up to nine on a
  small one.
- That the screen shows the search faithfully and gives away nothing beyond the clues.
- The debrief, the keys, how the wind shifts, and that a simple player can win most days.

Indexes and arithmetic that the compiler doesn't prove safe are checked at run time, and so is the
rule that a new day's packs are on different squares.
