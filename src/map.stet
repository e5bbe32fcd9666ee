// The whole mountain from above, with a cell for each spot, and a key to it.
import colors { ColorSupport }
import extra/tui { Color, Frame, Style }
import ./mountain { Mountain, Plot }
import ./prospects { Prospect }
import ./spots { Spot, steps, summit }
import ./tree { Form }

const key_width = 20
pub const least_width = steps + key_width

// A mark shows in shape as well as in color, for terminals that have no colors.
data Mark { glyph: Str, color: Color }
data Ground { mark: Mark, background: Color }

table tree_mark(form: Form) -> Mark {
  :seedling => Mark { glyph: ",", color: :rgb(20, 130, 20) }
  :mat      => Mark { glyph: "▂", color: :rgb(50, 120, 50) }
  :flag     => Mark { glyph: "Γ", color: :rgb(20, 100, 50) }
  :sapling  => Mark { glyph: "∆", color: :rgb(20, 100, 50) }
  :tall     => Mark { glyph: "▲", color: :rgb(10, 80, 50) }
  :snag     => Mark { glyph: "†", color: :rgb(140, 120, 105) }
  :stump    => Mark { glyph: "┴", color: :rgb(120, 72, 36) }
}

const rock_mark = Mark { glyph: "●", color: :rgb(30, 28, 36) }

fn ground(has_soil: Bool, outlook: Prospect) -> Ground {
  match outlook {
    :exposed if has_soil => Ground {
      mark: Mark { glyph: "_", color: :rgb(70, 52, 34) },
      background: :rgb(142, 112, 74),
    }
    :exposed => Ground {
      mark: Mark { glyph: " ", color: :rgb(104, 102, 110) },
      background: :rgb(104, 102, 110),
    }
    :sheltered if has_soil => Ground {
      mark: Mark { glyph: "·", color: :rgb(70, 140, 80) },
      background: :rgb(170, 220, 160),
    }
    :sheltered => Ground {
      mark: Mark { glyph: " ", color: :rgb(160, 164, 176) },
      background: :rgb(160, 164, 176),
    }
    :late => Ground {
      mark: Mark { glyph: "~", color: :rgb(160, 188, 204) },
      background: :rgb(198, 222, 226),
    }
    :buried => Ground {
      mark: Mark { glyph: "≈", color: :rgb(198, 210, 232) },
      background: :rgb(236, 242, 252),
    }
  }
}

const cursor_style = Style { color: :rgb(255, 200, 40), background: :rgb(0, 0, 0), reverse: true }

// `outlooks` has each spot's prospect.
pub fn draw(
  edit frame: Frame,
  mountain: Mountain,
  outlooks: [Prospect],
  cursor: Spot,
  palette: ColorSupport,
) {
  // With 16 colors, many terminals brighten what's bold, which can give it its ground's color.
  can_be_bold = palette is not :ansi16
  cell_width = max((frame.columns - key_width) / steps, 1)
  left = max((frame.columns - key_width - steps * cell_width) / 2, 0)
  for index, plot in mountain.plots {
    spot = Spot.at(index)
    under = ground(plot.has_soil, outlooks[index])
    cover = cover_mark(plot)
    column = left + spot.step * cell_width
    if spot == cursor {
      frame.put(column, spot.lane, (cover?.glyph else "+").pad_end(cell_width), cursor_style)
    } else {
      is_summit_scree = spot.step >= summit and not plot.has_soil
      mark = cover else if is_summit_scree { summit_mark } else { under.mark }
      style = Style {
        color: mark.color,
        background: under.background,
        bold: can_be_bold and cover is not none,
      }

      frame.put(column, spot.lane, mark.glyph + " ".repeat(cell_width - 1), style)
    }
  }

  draw_key(edit frame, left + steps * cell_width + 1)
}

const summit_mark = Mark { glyph: "^", color: :rgb(214, 110, 90) }

fn cover_mark(plot: Plot) -> Mark? {
  match plot.cover {
    :open => none
    :rock => rock_mark
    :tree(tree) => tree_mark(tree.form())
  }
}

// Two columns are one entry short, so the three with the shortest names share the last row.
fn draw_key(edit frame: Frame, left: Int) {
  for row, form in Form.all.filter(form => form is not :mat) {
    draw_key_entry(edit frame, left, row, on_snow(tree_mark(form)), form.name)
  }

  scree = ground(false, :exposed)
  var grounds = Prospect.all.map(outlook => (ground(true, outlook), outlook.label))
  grounds.push((scree, "scree"))
  grounds.push((Ground { ..scree, mark: summit_mark }, "summit"))
  for row, (sample, name) in grounds { draw_key_entry(edit frame, left + 11, row, sample, name) }

  last_row = grounds.size
  draw_key_entry(edit frame, left, last_row, on_snow(tree_mark(:mat)), Form.mat.name)
  draw_key_entry(edit frame, left + 6, last_row, on_snow(rock_mark), "rock")
  frame.put(left + 13, last_row, "→ wind", Style { dim: true })
}

fn on_snow(mark: Mark) -> Ground { Ground { ..ground(true, :late), mark } }

fn draw_key_entry(edit frame: Frame, column: Int, row: Int, sample: Ground, name: Str) {
  style = Style { color: sample.mark.color, background: sample.background }
  frame.put(column, row, sample.mark.glyph, style)
  frame.put(column + 2, row, name, Style { dim: true })
}
