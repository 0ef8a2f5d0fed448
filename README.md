# Scent Under the Snow

A search tactics game for the terminal. Scented packs lie buried in a snowfield, and you have twelve
turns to dig them all up with a dog and two handlers. Scent drifts downwind, sinks down slopes, pools
in hollows and adds up where plumes overlap. The wind shifts every turn. Afterward, the debrief steps
through your clues, and shows what each one ruled out and which packs the dog was really smelling.

## Playing

It needs a terminal of at least 80 by 24, and looks best with 256 colors.

    stet build
    tmp/main
    tmp/main --course exam --field 7

The courses are `puppy` (2 packs), `patrol` (3) and `exam` (5). A course and a field number always
give the same day, so you can pass a good one on.

| Key | What it does |
|-|-|
| Arrows or `hjkl` | Walk. A step costs 1 effort, or 2 into powder `~` and 3 into deep powder `≈` |
| `u` | Take back the selected member's last step, for free |
| Tab or `1` `2` `3` | Choose the dog (10 effort a turn), Ana or Ben (6 each) |
| Space | The dog sniffs (3), or a handler probes their own square (1) |
| `d` | A handler digs (4) |
| `p` | Plan a move, for free |
| `e` | End the turn |
| `m` | Change the map: helper, nose, readings or heights |
| `?`, `q` | Help, quit |

The dog can smell the yellow, underlined squares. On the helper map, a blank square is cleared, `•` may hold a
pack, a digit is the chance in ten, and `!` is certain. Handlers are slow, so start them walking early.
Without color there's no shading, so use the heights map.

A pack still smells once it's dug up. A reading above 0 is *spent* once the packs dug up so far account
for all of it, even if they were dug up later. The clue lists mark it, as in `scent 5*`, and the
readings map gives it the color of a 0.

Alt with a small letter, a digit or Space does nothing. A terminal can't tell Alt from Esc followed at
once by a key, so that pair may do nothing too. An arrow that a slow link splits may still count as Esc.

### Taking back a step

`u` returns the selected member to the square that they came from, with the effort that they paid.
Powder that the step trod firm is as deep as before. Press it again for the step before that, even if
Enter walked them. There's no redo.

A step can go back until the turn ends, or that member sniffs, probes or digs. If it trod powder firm
and someone else has stepped there since, it can only go back after theirs. So a step is final once
someone who used its trail can no longer take that back, as when they've sniffed, probed or dug since.

### Planning a move

In a plan, the arrows move a cursor `( )`, and the map shows the selected member's quickest route to
it. You see what that costs and when they'd arrive, and the clues that were taken on that square. For
the dog, the yellow squares and the nose map follow the cursor, and the plan gives her chance of
smelling a pack there that's still buried, and any points that dug-up packs would add. If she can't be
there with the 3 effort for a sniff until after the turn whose wind it shows, it says when she can, or
that night falls first. Otherwise it warns if that sniff would be refused as a repeat.

| Key | What it does |
|-|-|
| Tab or `1` `2` `3` | Plan for someone else, with the same cursor |
| `w` | Switch the dog's preview to the forecast, and back |
| Enter | Walk as far as this turn's effort allows. If they stop short, `p` picks up the rest. On their own square, they stay and drop any goal |
| `p` or Esc | Close the plan |

### The debrief

The arrows step through your clues, and Tab jumps to the next reading, strike or find. Each pack is a
solid block beside its chance, with `■` until its dig and `★` from then on. A `-` marks what that clue
cleared, and for a reading, the squares that the dog could smell are yellow and underlined.

## What's proved

The packs and the clues:
- No order moves a pack, and only ending a turn changes the wind. Every turn but the last has a
  forecast, and it's always right.
- A day starts in its first turn, with a fresh team and no clues. It has its course's number of packs
  and twelve winds. Each wind swings by up to a quarter turn from the one before, and changes its
  force by one step at most.
- Every reading is the sum of what each pack sends to that square in that turn's wind.
- What a pack sends doesn't depend on the snow, and would be no weaker if the dog's square were
  lower or the pack's higher. In a hollow she gets at least twice as much, and anywhere else she gets
  none when she's two or more steps upwind of it. That scent drifts downwind at all, and the amounts,
  are only tested.
- A reading is spent just when it's above 0, and no pack that's still buried had a share in it.
- Every probe and dig is right about its square.
- A sniff, a probe or a dig adds one clue, taken where that member stands. Nothing else adds a clue,
  and none is lost.

The helper map, after every clue and for any number of packs:
- It counts exactly the placements of the packs that fit all of the team's clues so far. It knows no
  less than the clues, and no more.
- A square is cleared when no such placement puts a pack there, and only then. So a square that
  really holds a pack is never cleared.
- A square is certain when every such placement puts a pack there, and then it really has one. Any
  other square's chance is the share of them that do, rounded down.

The orders, other than taking back a step:
- An order is refused just when the day is over, it's a repeat, it leads off the field, it asks the
  dog to probe or dig, or it costs more effort than is left. It then leaves the search as it was.
- Otherwise that member pays its price, and nobody else does. Of these orders, only a new turn gives
  effort back.
- A handler's step leaves that square firm. Of these orders, nothing else changes the snow.
- The day is won just when every pack has been dug up. Otherwise it ends with the last turn.
- Until then, only the clues tell you where the packs are. The same clues give the same helper map,
  finds and spent readings, wherever the packs really lie, and whatever the winds beyond the forecast.

Taking back a step:
- Any step can be taken back at once, and that leaves the whole search exactly as it was before it.
- Later, it's refused just when the day is over, the member has no step left from this turn, they've
  sniffed, probed or dug since, or someone has stepped on the powder that it trod firm and hasn't
  taken that back. A refusal leaves the search as it was.
- Otherwise the member returns to where their last step began, and gets back what it cost. Powder
  that it trod firm is as deep as before. No other snow, member or clue changes.
- Nobody keeps a cheap step along a trail that was taken back, or has more than a turn's effort.
- The selected member, the chosen map and the remembered goals stay as they are.

The plans:
- A member's route to a square leads there, at the cost and the time that it says. No other arrives
  sooner, or as soon with more effort left. That's over the snow as it lies, with each step taken as
  soon as it can be paid for.
- The chance of scent, for a square and a wind, is the share of the placements that fit the clues in
  which the dog would smell a pack that's still buried, rounded down. What dug-up packs would add is
  the sum of what each of them sends there.
- Her plan warns of a repeat just when some walk could put her on that square with the effort to sniff
  in the turn that it shows, and she has already sniffed there in its wind. It tells her to wait just
  when no walk could, and then gives the first turn in which one could, or nightfall if there's none.
- The route, the dog's preview and its warnings tell you nothing about the packs that the clues don't,
  and nothing about the winds beyond the forecast.
- Opening a plan, moving its cursor and switching its wind all leave the search as it was.
- Walking a plan never ends the turn or adds a clue, and at most one member moves or pays. That Enter
  follows the route, and that walking it takes the time that it says, are only tested.

These proofs don't rule out a crash, or say how long a count takes. They also leave these to the tests:
- The keys and the screen.
- That an order, `u` or a plan is for the selected member, and that a plan uses the cursor's square
  and the wind that it names.
- That the prices and each member's effort for a turn are the numbers given above, and that a step
  leads to the next square in its direction.

## What's only tested

- The keys and the screens. Twelve whole days, four on each course, are played by keys beside a
  second, plain version of the rules. After each key, every square's signs, shade and yellow, the
  readings' colors, the labels, the side panel and the news are compared with it, and so is each page
  of the debrief.
- That the screen gives nothing away, even in the reason for a refusal. Those days are played again
  with other packs that fit the same clues, and other winds beyond the forecast, and every frame has
  to be the same, with a plan open too.
- That Enter does just what the marked steps would do by hand. Plans are opened all through those
  days, and their routes, clues, squares in play, chances and warnings are compared with the plain
  version. Remembering a goal is tested by examples.
- That the news never promises a goal that's gone. Each such promise is tried, through four days of
  random plans and orders.
- That Alt does nothing, with each small letter, digit and Space, in the menu, the search, a plan, the
  help, the question about quitting and the debrief.
- That `u` leaves the turn as it would be if the step had never been taken. The plain version plays
  the turn again without it, in those days and in forty turns with the team crowded in a drift. The
  reasons for refusing, and the screens where `u` does nothing, are tested by examples.
- The shapes of plumes, and how much slopes and hollows change them.
- That every square is as likely to get a pack, which is what makes the helper's share a true chance.
- That a field number always gives the same day, and that a simple player can win most days.
- That the helper keeps up with the keys. The hardest clues, which are strong readings with five
  packs, have to be counted within about a third of a second's work. After them, a plan's cursor has
  to move within a thirtieth.
- The menu, the help, quitting, and putting the terminal back.

The helper's counts are also compared with a tally that's made another way, on the whole field, for
two, three and five packs.

## What's checked at run time

Indexes and arithmetic that the compiler doesn't prove safe, and the rule that a new day's packs are
on different squares.
