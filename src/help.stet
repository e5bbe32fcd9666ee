// The page that opens the game and explains it.
import extra/term_ui as ui
import extra/tui { Run, Style }
import ./mountain { moves_per_year, seeds_per_year }

const story = [
  "Grow a tree 2 m tall on the summit. The wind blows uphill, from the left, and scours any shoot that sticks out of the snow. A drift shelters a seedling, but one that lasts too long leaves it no summer.",
  "The map shows a usual year. Plant where it's green. On bare soil, first set a rock just downhill, to catch the snow. After 30 years a tree has made soil farther up, and its drift can shelter the next generation. Plant in ribbons across the slope, since only a wall of trees will calm the wind. A tall ribbon buries what's just above it, so leave room below the summit.",
]

const keys: List<(Text, Text)> = [
  ("←↑↓→ or hjkl", "walk, or stride with H and L"),
  ("p", "plant a seed, {seeds_per_year} times a year"),
  ("m", "lift a rock or set it down, for one of {moves_per_year} moves a year"),
  ("x", "fell a living tree, for one of the same moves"),
  ("u", "take back this year's latest seed, rock move or felling"),
  ("space, d, r", "pass a year, pass a decade, or let the years run"),
  ("enter, s", "read a trunk's growth rings, or look at winter or summer"),
  ("?, q", "show this page, or quit"),
]

// The page fills the smallest screen, so it gives up a gap for a warning that the game isn't saved.
pub fn show(seed: Int, has_warning: Bool) {
  ui.column(width: :fixed(80), gap: if has_warning { 0 } else { 1 }, padding: (2, 0), () => {
    ui.column(gap: 1, () => explain(seed))
    saving = if has_warning { "" } else { " The game is saved as you play." }
    ui.label("Press Enter to go to the mountain.{saving}", style: Style { color: :yellow })
  })
}

fn explain(seed: Int) {
  ui.styled_text([
    Run { text: "Raising the Tree Line", style: Style { color: :green, bold: true } },
    Run { text: "   This mountain is seed {seed}.", style: Style { dim: true } },
  ])

  for paragraph in story { ui.text(paragraph) }
  ui.column(() => {
    for (key, action) in keys {
      padded = key + " ".repeat(15 - key.char_count())
      ui.styled_text([Run { text: padded, style: Style { bold: true } }, Run { text: action }])
    }
  })
}
