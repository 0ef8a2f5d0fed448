# Reviews

## 2027-01-08, at d44cb83

One small bug, in a message. I found no wrong reading, map, route or refund, and no panic.
The cases below each begin a new day on the Rescue exam, field 7.

### Bug: the news promises a goal that Enter has just dropped
- **Input.** `2`, `p`, Left seven times, Enter. Ana stops at D12, short of B12. Then `p`, Right
  twice, Enter, which is Enter on her own square.
- **Right answer.** NOTES.md says that this drops her goal, so the news shouldn't say that `p` will
  pick it up.
- **What it did.** The plan closes on "Ana stops at D12, too tired to go on to B12. Next turn, p plans
  the rest." After `e`, `2` and `p`, the cursor is on D12, and the route costs 0.

### For the owner to decide
NOTES.md allows each of these, but they could cost a player.
1. **The dog's plan can warn against a good sniff.** Sniff at I12, walk right seven times, and plan
   for I12. It says that she arrives in turn 2, "0% chance of scent" and "That sniff would be refused
   as a repeat." Those two are for turn 1's wind, which she can't sniff in there. When she arrives, the
   sniff is allowed, and reads 1. Should the warning show when she can't sniff until a later turn?
2. **Someone else's probe can make a step final.** Ana steps left three times, Ben does the same, and
   he probes F12. Now `u` is refused for both. README.md says that he has to take his steps back first,
   which he can't, and NOTES.md says that someone else's probe doesn't stop `u`. This belongs with the
   open question in NOTES.md.
3. **A step and then `u` can lose a goal.** Ana plans for B12 and stops at D12. After `e`, `2`, Left
   twice and `u`, she's on C12, and `p` opens on C12. Before that last step, it opened on B12.
4. **A slip onto `e` is final.** It's next to `d`, asks nothing, and gives up everyone's effort. In
   turn 12 it ends the day, though `q` asks first. `u` can't take it back.

### What I tried
- 259 whole days of random keys in the built game, on all three courses, half without color, beside a
  model written for this review. That's about 150,000 keys, 9,000 steps taken back, 7,000 plans walked
  and 5,000 debrief pages. Squares, effort, snow, goals, readings, chances, routes and counts agreed,
  and no text was cut off. One day differed only until my driver waited longer for the screen.
- Up to six readings in hollows, on about 1,200 exam fields, most of them picked for strong scent. The
  slowest count took 0.19 s, and the slowest chance of scent 8 ms.
- A pack under the team's start, debriefs with no clues and with 64, a second day after the largest
  field number, and wrong options.
- Terminals from 1 by 1 to 301 by 101, resizing in a plan and in the quit question, 10,000 keys at
  once, pasted text, odd keys, signals, a hang-up, and no terminal.

## 2027-01-08, at 996e314

No new bug. The code hasn't changed since the review above, so its findings still stand.
The cases below each begin a new day on the Rescue exam, field 7.

### For the owner to decide
None of these breaks a rule, but they could cost a player.
1. **"0% chance of scent" can be followed by a bark.** The dog and Ana each step right five times.
   After `e`, Ana digs up N12, and the dog steps left and sniffs. Her plan for N12 then says 0%, and her
   sniff there in that turn reads 6. The ticket for plans asked to leave out dug-up packs, but neither
   the plan nor the help says so. Only the news tells how much of a reading was dug up, and the next
   order wipes it. The clue lists and the readings map show the whole reading, like a fresh lead.
2. **Alt and a letter gives a real order, even in a plan.** It's read as Esc and that letter. So `p`,
   Alt-E closes the plan and ends the turn, and `2`, Alt-D digs. `u` can't take back either. An arrow
   whose bytes arrive 0.1 s apart, as on a bad link, also closes a plan, and the next arrows walk.
3. **`n` throws the debrief away without asking.** It's next to `h` and `j`, which step through the
   clues. After Space, twelve `e`s and `n`, the menu is on field 8, with no way back to the debrief, or
   to field 7 short of a restart.
4. **A dig on a cleared square costs 4, with no warning.** After Space and `2`, the screen says "No pack
   can be here", yet `d` takes 4 of Ana's 6. NOTES.md allows it, though a dig after a missed probe is
   refused for telling "nothing new".

### What I tried
- The seven cases for `u`, and the eight from the earlier ticket for plans, in the built game under
  tmux. The costs, chances and messages were as asked, and a refused sniff or dig didn't lose a step.
- Fields 0 to 99,999 of each course. No two have the same ground, and the packs are spread evenly over
  squares and heights. A player who knew where they lay could win every one within ten turns.
- A search for the slowest clues that the dog can really collect in a day, on 382 exam fields with the
  packs near hollows. The slowest count took 0.17 s, and the slowest chance of scent 14 ms.
- A debrief of 88 clues, with 700 random moves: arrows, Tab, paging, Home, End, the help and shrinking
  the terminal. The page and the list stayed together. A reading of 57, and a page with five sources
  that pins down four packs, both fit (exam field 23066).
- Eighteen wins in the last turn, orders typed after them, and the next day beside a fresh start on
  that field.
- Sixteen colors, the C locale, Ctrl-Z in a plan, Ctrl and Shift keys, Caps Lock, the keypad's Enter,
  and the quit question over the help over a plan.
