// The page that explains the game.
import extra/term_ui as ui
import ./styles { bold, muted }

const topics: List<(Text, Text)> = [
  (
    "Goal",
    "Dig up every pack before the last turn ends. Each turn, the dog and both handlers have "
      + "effort to spend, in any order.",
  ),
  (
    "Snow",
    "A step costs 1, or 2 into powder and 3 into deep powder. Where a handler has walked, the "
      + "snow stays firm for everyone.",
  ),
  (
    "Undo",
    "u takes back a member's last step this turn, with its effort, unless they've sniffed, probed "
      + "or dug since, or someone used its trail.",
  ),
  (
    "Scent",
    "It drifts downwind in a plume: short and wide in a light wind, long and narrow in a "
      + "strong one. It's stronger downhill and weaker uphill. A hollow doubles it, and gathers "
      + "more from all around. Plumes add up, and a pack still smells once it's dug up.",
  ),
  (
    "Dog",
    "She smells packs on the yellow, underlined squares, so a reading of 0 clears them all. "
      + "Cross two readings to close in on a pack. A * marks a spent reading, which dug-up packs "
      + "account for in full.",
  ),
  (
    "Handlers",
    "A probe says for certain whether their own square has a pack. Digging costs more, but "
      + "it's the only way to get one out.",
  ),
  (
    "Helper",
    "Of all the ways to place the packs that fit your clues, none puts one on a blank square. "
      + "Elsewhere, a digit says how many in ten do.",
  ),
  (
    "Plan",
    "p tries out a move for free: the quickest route to a square, its clues and the dog's chance "
      + "of scent, which leaves out dug-up packs. w switches her to the forecast and back. Enter "
      + "walks as far as this turn allows, and later p picks up the rest. p or Esc closes it.",
  ),
  ("Debrief", "Tab jumps to the next reading, strike or find."),
]

pub fn show() {
  ui.column(height: :fill, padding: (1, 0), () => {
    for (title, body) in topics {
      ui.row(() => {
        ui.label(title, style: bold, width: :fixed(10))
        ui.text(body, width: :fill)
      })
    }
  })

  ui.label("? or Esc go back", style: muted)
}
