# Notes

## Rules that must always hold
1. The packs never move.
2. Every clue is true. A reading is the sum of what each pack sends to that square, over that ground,
   in that turn's wind, and a probe or a dig is always right about its square.
3. The helper map never clears a square where a pack could still be, going by the clues so far. So
   it never steers me away from a real pack. It uses all of my clues, and nothing else.
4. Nobody spends effort that they don't have, and an order that's refused costs me nothing.
5. The wind only shifts between turns.
6. The screen gives nothing away. Until the day is over, all that it shows follows from the ground,
   the team, my clues and the winds up to the forecast. That goes for plans and dug-up scent too.
7. Until I press Enter, a plan costs nothing and changes nothing in the search.
8. No route arrives sooner than the plan's, or as soon with more effort left. Enter does exactly what
   those steps would do by hand.
9. A step and then `u` leaves everyone's square and effort, and the snow, exactly as they were before
   the step. `u` never changes another member's square or effort.
10. A plan warns of a repeat only if the dog could be there with the effort to sniff in the turn whose
    wind it shows, and that sniff would be refused.
11. The news never says that `p` will pick up a goal that's gone.

## Other rules
### The field and the scent
- A square holds one pack at most. Every square is as likely to, even the one where the team starts.
- The wind swings by an eighth or a quarter of a circle each turn. Its force is light, steady or
  strong, and never goes straight from light to strong or back.
- A hollow doubles the scent that's carried in, and gathers more from nearby packs whatever the wind.
  Anywhere else, the dog smells nothing when she's two or more steps upwind of a pack.
- How deep the snow is has no effect on scent, and nor has the ground between a pack and the dog.
- Each pack's share of a reading is rounded down to whole points before the shares are added. Every
  chance is rounded down too.

### Orders
- Team members may share a square. The dog leaves no trail.
- An order is refused just when the day is over, it leads off the field, it asks the dog to probe or
  dig, it costs more effort than is left, or it's a repeat. README.md says when `u` is refused.
- A repeat is a sniff on the same square in the same wind, or a second probe or dig on a square, unless
  it's to dig up a strike. Work on a square that the helper has only cleared isn't one.

### Plans and goals
- A route spends effort on walking alone, and waits for a new turn only when its next step costs more
  than is left. If night falls first, it's the route that would be best if the turns went on.
- A route, and the turn in which the dog can first sniff, go by the snow as it lies. So a new trail may
  bring them closer.
- A member keeps a goal until they step on it, even by hand or in passing, or until Enter gives them
  another. When Enter on their own square drops it, the news names it. Going back onto a goal with `u`
  doesn't reach it, and taking back the step that reached one doesn't bring it back.
- The member and the map that were chosen in a plan stay chosen when it closes.
- The dog's preview uses the wind that the plan names, whichever turn she'd arrive in. Its chance of
  scent counts a pack that a probe has only struck.
- In a handler's plan, `w` switches nothing, and the nose map shows what the dog smells where she
  stands, in this turn's wind. Her preview keeps its wind until the plan closes.
- In the last turn, `w` makes anyone's plan say that there's no forecast, until the plan closes.
- A plan lists every clue that was taken on the cursor's square, newest first. A long list takes the
  room of the winds, and then of the team.

### The screen
- The news of a reading says how much of it comes from dug-up packs.
- The clue list has the newest clue first, and those from earlier turns are dim.
- On the readings map, the mark of a probe or a dig covers any reading on that square.
- On a shared square, the selected member's letter is the only capital.
- The debrief's sharpest clue is the one that ruled out the largest share of the placements left.
- The debrief draws the snow as it lay at the start of the day, without the handlers' trail.
- A new day after the debrief uses the next field number, and 0 comes after the largest. Nothing is
  saved between runs.
- While the terminal is smaller than 80 by 24, the game waits and takes no orders. On a larger one, the
  page is centered.
