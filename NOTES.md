# Notes

## Open questions about the spec
None.

## Rules that must always hold
1. The packs never move.
2. The dog never lies: a reading is the sum of what each pack sends to that square, over that
   ground, in that turn's wind.
3. A probe or a dig is always right about its square.
4. The helper map never clears a square where a pack could still be, going by the clues so far. So
   it never steers me away from a real pack. It uses all of my clues, and nothing else.
5. Nobody spends effort that they don't have, and an order that's refused costs me nothing.
6. The wind only shifts between turns.
7. The screen gives nothing away: until the day is over, it shows only what my clues have told me.
8. Until I press Enter, a plan costs nothing and changes nothing in the search.
9. No route arrives sooner than the plan's, or as soon with more effort left. Enter does exactly what
   those steps would do by hand.
10. A plan gives nothing away. It follows from the ground, the team, my clues, the wind and the
    forecast alone.
11. A step and then `u` leaves everyone's square and effort, and the snow, exactly as they were
    before the step.
12. `u` never changes another member's square or effort.
13. A plan warns of a repeat only if the dog could be there with the effort to sniff in the turn whose
    wind it shows, and that sniff would be refused.
14. What's said of dug-up scent follows from the ground, the known winds and my clues alone, so it
    gives nothing away.
15. The news never says that `p` will pick up a goal that's gone.

## Other rules
- A square holds one pack at most. Any square may, even the one where the team starts.
- Team members may share a square, and act in any order. Unused effort isn't carried over.
- Snow that a handler has walked on costs 1 from then on, for everyone, unless that step is taken
  back. The dog leaves no trail.
- A step is final once someone who used its trail can no longer take that back. That's the only way
  that someone else's sniff, probe or dig stops a member from taking back a step.
- How deep the snow is has no effect on scent, and nor has the ground between a pack and the dog.
- A dug-up pack keeps smelling, and the game says how much of a reading comes from such packs.
- A probe's strike doesn't make a reading spent. The debrief marks no reading as spent.
- Each pack's share of a reading is rounded down to whole points before the shares are added.
- The wind swings by an eighth or a quarter of a circle each turn, and its force changes by one step
  at most. The forecast for the next turn is always right.
- Repeated work is refused: a sniff on the same square in the same wind, or a second probe or dig on
  a square, unless it's to dig up a strike. Work on a square that the helper cleared is allowed.
- The helper's chances are rounded down.
- On the readings map, the mark of a probe or a dig covers any reading on that square.
- A route spends effort on walking alone, and waits for a new turn only when its next step costs more
  than is left. If night falls first, it's the route that would be best if the turns went on.
- A member who stops short keeps that goal until they step on it, even by hand or in passing, or
  until Enter gives them another. Enter on their own square drops it, and the news names it. Going
  back onto a goal with `u` doesn't reach it, and taking back the step that reached one doesn't bring
  it back.
- The member and the map that were chosen in a plan stay chosen when it closes.
- The dog's preview uses the wind that the plan names, whichever turn she'd arrive in. Its chance of
  scent leaves out dug-up packs, but counts one that a probe has only struck.
- The turn in which she can first sniff goes by the snow as it lies, so a new trail may bring it closer.
- In a handler's plan, `w` switches nothing, and the nose map shows what the dog smells where she
  stands, in this turn's wind. Her preview keeps its wind until the plan closes.
- A plan lists every clue that was taken on the cursor's square, newest first. A long list takes the
  room of the winds, and then of the team.
- On a shared square, the selected member's letter is the only capital.
- The debrief's sharpest clue is the one that ruled out the largest share of the placements left.
- The debrief draws the snow as it lay at the start of the day, without the handlers' trail.
- A new day after the debrief uses the next field number. Nothing is saved between runs.
- While the terminal is smaller than 80 by 24, the game waits and takes no orders.
