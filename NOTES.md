# Notes

## Open questions about the spec
- Does a pack still smell once it's dug up? The spec says that packs never move, and that a reading
  follows from their positions, the ground and the wind alone. So here it stays in its hole and
  keeps smelling, and the game says how much of a reading comes from packs that were already found.
- How does a day end? The spec doesn't say. Here it ends when every pack is dug up, or when a fixed
  number of turns has gone by.
- Should the ground between a pack and the dog matter? Here only the heights of their two squares
  do, so a plume crosses a knoll or a hollow unchanged. Otherwise a knoll could block it and a
  hollow trap it, which would change the readings on every field.

## Rules that must always hold
1. The packs never move.
2. The dog never lies: a reading is the sum of what each pack sends to that square, over that
   ground, in that turn's wind.
3. A probe or a dig is always right about its square.
4. The helper map never clears a square where a pack could still be, going by the clues so far. So
   it never steers me away from a real pack. It uses all of my clues, and nothing else.
5. Nobody spends effort that they don't have, and an order that's refused costs me nothing.
6. The wind only shifts between turns.
7. The screen gives nothing away: until the day is over, it shows only what my clues have told me.

## Other rules
- A square holds one pack at most. Any square may, even the one where the team starts.
- Team members may share a square, and act in any order. Unused effort isn't carried over.
- Snow that a handler has walked on costs 1 from then on, for everyone. The dog leaves no trail.
- How deep the snow is has no effect on scent.
- Each pack's share of a reading is rounded down to whole points before the shares are added.
- The wind swings by an eighth or a quarter of a circle each turn, and its force changes by one step
  at most. The forecast for the next turn is always right.
- Repeated work is refused: a sniff on the same square in the same wind, or a second probe or dig on
  a square, unless it's to dig up a strike. Work on a square that the helper cleared is allowed.
- The helper's chances are rounded down.
- On the readings map, the mark of a probe or a dig covers any reading on that square.
- The debrief's sharpest clue is the one that ruled out the largest share of the placements left.
- The debrief draws the snow as it lay at the start of the day, without the handlers' trail.
- A new day after the debrief uses the next field number. Nothing is saved between runs.
- While the terminal is smaller than 80 by 24, the game waits and takes no orders.
