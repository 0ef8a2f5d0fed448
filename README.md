# Scent Under the Snow

This is a search tactics game for the terminal. On a rescue training day, scented packs lie buried in a
snowfield, and you have twelve turns to dig them all up with a dog and two handlers, Ana and Ben. The
dog only tells you how strong the scent is, so you have to work out where it comes from. Scent drifts
downwind, sinks down slopes, pools in hollows and adds up where plumes overlap.

## A first pack

The game needs a terminal of at least 80 by 24, and looks best with 256 colors. Build it and start it:

    stet build
    tmp/main --course exam --field 7

| Press | The screen then says |
|-|-|
| Enter, Space | The dog sniffs and looks back at you at I12: scent 0. That clears 19 squares. |
| Right four times, Space | The dog barks at M12: scent 6. |
| `2`, Right five times, Space | Ana's probe strikes a pack at N12! That clears 2 squares. |
| `e`, `2`, `d` | Ana digs up a pack at N12! |

The courses are `puppy` with 2 packs, `patrol` with 3 and `exam` with 5. Leave out the options to get a
random field. A course and a field number always give the same day, so you can pass a good one on.

## Playing a day

In each turn the dog has 10 effort and each handler has 6, which you spend in any order. What's left
isn't carried over. When you end the turn, the wind shifts to the one that was forecast. You win by
digging up every pack before night falls at the end of turn 12.

| Key | What it does |
|-|-|
| Tab or `1` `2` `3` | Choose the dog, Ana or Ben. |
| Arrows or `hjkl` | Walk. A step costs 1 effort, or 2 into powder `~` and 3 into deep powder `≈`. |
| Space | The dog sniffs for 3 effort, or a handler probes their own square for 1. |
| `d` | A handler digs their own square for 4 effort. |
| `u` | Take back the selected member's last step, for free. |
| `p` | Plan a move, for free. |
| `e` | End the turn. |
| `m` | Show the next map: helper, nose, readings or heights. |
| `?`, `q` | Show the help, or quit. |

The dog can smell the yellow, underlined squares. The helper map shows what your clues add up to: a
blank square is cleared, `•` may hold a pack, a digit is the chance in ten, and `!` is certain. Handlers
are slow, so start them early. Snow that they've walked on is firm, and costs everyone 1 from then on.
Without color there's no shading, so use the heights map.

A pack still smells once it's dug up. A reading above 0 is *spent* once the packs dug up so far account
for all of it, even if they were dug up later. Until the debrief, the clue lists mark it, as in
`scent 5*`, and the readings map gives it the color of a 0.

Alt with a small letter, a digit or Space does nothing. A terminal can't tell Alt from Esc followed at
once by a key, so that pair may do nothing too. An arrow that a slow link splits may still count as Esc.

### Taking back a step

`u` returns the selected member to the square that they came from, with the effort that they paid.
Powder that the step trod firm is as deep as before, and nothing else changes. Press it again for the
step before that, even if Enter walked them. There's no redo.

A step can go back until the turn ends, or that member sniffs, probes or digs. The one exception is a
step that trod powder firm: if someone else has stepped there since, it can only go back after theirs.
So it's final once they can no longer take theirs back, as when they've sniffed, probed or dug since.

### Planning a move

In a plan, the arrows move a cursor `( )`, and the map shows the selected member's quickest route to
it. You see what that costs and when they'd arrive, and the clues that were taken on that square. For
the dog, the yellow squares and the nose map follow the cursor, and the plan gives her chance of
smelling a pack there that's still buried, and any points that dug-up packs would add. If she can't be
there with the 3 effort for a sniff until after the turn whose wind it shows, it says when she can, or
that night falls first. Otherwise it warns if that sniff would be refused as a repeat.

| Key | What it does |
|-|-|
| Tab or `1` `2` `3` | Plan for someone else, with the same cursor. |
| `w` | Switch the dog's preview to the forecast, and back. |
| Enter | Walk as far as this turn's effort allows. If they stop short, the square stays their goal, and `p` picks up the rest. On their own square, they stay and drop any goal. |
| `p` or Esc | Close the plan. |

### The debrief

When the day is over, the debrief shows what each clue ruled out, and which packs the dog was really
smelling. The arrows go through your clues, Home and End go to the first and the last, and Tab jumps to
the next reading, strike or find. Each pack is a solid block beside its chance, with `■` until its dig
and `★` from then on. A `-` marks what that clue cleared, and for a reading, the squares that the dog
could smell are yellow and underlined. Press `n` for a new day.

## What's proved

`stet prove` shows that these rules hold for every field and any orders.

- **The day.** The packs never move. The wind shifts only between turns, and always as forecast. The
  day is won just when every pack is dug up, and otherwise ends with the last turn.
- **The clues.** Each sniff, probe or dig adds one clue, and none is lost. A reading is the sum of what
  each pack sends to that square in that turn's wind, and every probe and dig is right. A reading above
  0 is spent just when no buried pack had a share in it.
- **The scent.** It's no weaker if the dog is lower or the pack is higher, and a hollow at least doubles
  it. Outside a hollow, none reaches her two or more steps upwind.
- **The helper map.** It counts the placements of the packs that fit the clues. A square is cleared just
  when none of them puts a pack there, and certain just when all do. Its other chances, and a plan's
  chance of scent, are shares of those placements, rounded down.
- **The orders.** Nobody spends effort that they don't have, and a refusal leaves the search as it was.
  So does a step followed at once by `u`. A later `u` undoes just that step, and leaves no free trail.
- **The plans.** No route arrives sooner than a plan's, over the snow as it lies, and its warnings of a
  repeat or a wait are right. Walking it never ends the turn, adds a clue or moves a second member.
- **No secrets.** The helper map, the spent readings and the plans reveal nothing of the packs beyond
  the clues, and nothing of the winds beyond the forecast.

## What's only tested

`stet test --scripts` checks the rest, partly by playing whole days beside a plain version of the rules.

- **The keys and the screens.** Each key acts for the right member, square and wind. The screen shows
  what the rules worked out and gives nothing away, and the terminal is put back at the end.
- **The numbers.** The prices, the effort for a turn, the direction of a step, the drift and shapes of
  plumes, and the amounts of scent are as described.
- **Enter and goals.** Enter does what the marked steps would do by hand, in the time that the plan
  says. Goals are kept and dropped by the rules, and the news never promises one that's gone.
- **The fields.** A field number always gives the same day, every square is as likely to get a pack,
  and a simple player can win most days.
- **Speed.** The hardest clues are counted within about a third of a second, and a plan's cursor then
  moves within a thirtieth.

Neither kind of check rules out a crash. Any index or sum that isn't proved safe is checked as the game
runs, and so is the rule that a new day's packs are on different squares.

[NOTES.md](NOTES.md) has the finer rules, and [AGENTS.md](AGENTS.md) is a guide to the code.
