// The whole mountain from above, with a cell for each spot, and a key to it.
import colors { ColorSupport }
import extra/tui { Color, Frame, Style }
import ./mountain { Mountain, Plot }
import ./prospects { Prospect }
import ./spots { Spot, Step, steps, summit }
import ./tree { Form }

const key_width = 20
pub const least_width = steps + key_width

// A mark shows in shape as well as in color, for terminals that have no colors.
data Mark { glyph: Str, color: Color }
data Ground { mark: Mark, background: Color }

table tree_mark(form: Form) -> Mark {
  :seedling => Mark { glyph: ",", color: :rgb(20, 130, 20) }
  :mat      => Mark { glyph: "▂", color: :rgb(50, 120, 50) }
  :flag     => Mark { glyph: "Γ", color: :rgb(20, 100, 50) }
  :sapling  => Mark { glyph: "∆", color: :rgb(20, 100, 50) }
  :tall     => Mark { glyph: "▲", color: :rgb(10, 80, 50) }
  :snag     => Mark { glyph: "†", color: :rgb(140, 120, 105) }
  :stump    => Mark { glyph: "┴", color: :rgb(120, 72, 36) }
}

const rock_mark = Mark { glyph: "●", color: :rgb(30, 28, 36) }
const summit_mark = Mark { glyph: "^", color: :rgb(214, 110, 90) }
const cursor_mark = Mark { glyph: "+", color: :rgb(255, 200, 40) }

fn cover_mark(plot: Plot) -> Mark? {
  match plot.cover {
    :open => none
    :rock => rock_mark
    :tree(tree) => tree_mark(tree.form())
  }
}

fn ground(has_soil: Bool, outlook: Prospect) -> Ground {
  match outlook {
    :exposed if has_soil => Ground {
      mark: Mark { glyph: "_", color: :rgb(70, 52, 34) },
      background: :rgb(142, 112, 74),
    }
    :exposed => Ground {
      mark: Mark { glyph: " ", color: :rgb(104, 102, 110) },
      background: :rgb(104, 102, 110),
    }
    :sheltered if has_soil => Ground {
      mark: Mark { glyph: "·", color: :rgb(70, 140, 80) },
      background: :rgb(170, 220, 160),
    }
    :sheltered => Ground {
      mark: Mark { glyph: " ", color: :rgb(160, 164, 176) },
      background: :rgb(160, 164, 176),
    }
    :late => Ground {
      mark: Mark { glyph: "~", color: :rgb(160, 188, 204) },
      background: :rgb(198, 222, 226),
    }
    :buried => Ground {
      mark: Mark { glyph: "≈", color: :rgb(198, 210, 232) },
      background: :rgb(236, 242, 252),
    }
  }
}

// `outlooks` has each spot's prospect.
pub fn draw(
  edit frame: Frame,
  mountain: Mountain,
  outlooks: [Prospect],
  cursor: Spot,
  palette: ColorSupport,
) {
  layout = Layout.new(frame.columns)
  padding = " ".repeat(layout.cell_width - 1)
  for index, plot in mountain.plots {
    spot = Spot.at(index)
    cell = if spot == cursor {
      cursor_cell(plot)
    } else {
      plot_cell(plot, spot.step, outlooks[index], palette)
    }

    frame.put(layout.column_of(spot.step), spot.lane, cell.glyph + padding, cell.style)
  }

  draw_key(edit frame, layout.key_column())
}

// The cells are as wide as there's room for, and the map and its key are centered together.
data Layout { left: Int, cell_width: Int }

fn Layout.new(columns: Int) -> Layout {
  room = columns - key_width
  cell_width = max(room / steps, 1)
  Layout { left: max((room - steps * cell_width) / 2, 0), cell_width }
}

fn Layout.column_of(self, step: Step) -> Int { @left + step * @cell_width }
fn Layout.key_column(self) -> Int { @left + steps * @cell_width + 1 }

data Cell { glyph: Str, style: Style }

fn Mark.on(self, background: Color, bold: Bool = false) -> Cell {
  Cell { glyph: @glyph, style: Style { color: @color, background, bold } }
}

fn plot_cell(plot: Plot, step: Step, outlook: Prospect, palette: ColorSupport) -> Cell {
  under = ground(plot.has_soil, outlook)
  match cover_mark(plot) {
    some(cover) => cover.on(under.background, bold: can_be_bold(palette))
    none if step >= summit and not plot.has_soil => summit_mark.on(under.background)
    none => under.mark.on(under.background)
  }
}

// With 16 colors, many terminals brighten what's bold, which can give it its ground's color.
fn can_be_bold(palette: ColorSupport) -> Bool { palette is not :ansi16 }

fn cursor_cell(plot: Plot) -> Cell {
  Cell {
    glyph: cover_mark(plot)?.glyph else cursor_mark.glyph,
    style: Style { color: cursor_mark.color, background: :rgb(0, 0, 0), reverse: true },
  }
}

data KeyEntry { sample: Cell, name: Str }

const dim = Style { dim: true }
const snow = ground(true, :late)
const scree = ground(false, :exposed)

fn tree_entry(form: Form) -> KeyEntry { entry(tree_mark(form), snow, form.name) }

fn soil_entry(outlook: Prospect) -> KeyEntry {
  soil = ground(true, outlook)
  entry(soil.mark, soil, outlook.label)
}

fn entry(mark: Mark, under: Ground, name: Str) -> KeyEntry {
  KeyEntry { sample: mark.on(under.background), name }
}

// The key has two columns, and then a row that the shortest entries share with the wind.
const key_pairs = [
  (tree_entry(:seedling), soil_entry(:exposed)),
  (tree_entry(:flag), soil_entry(:sheltered)),
  (tree_entry(:sapling), soil_entry(:late)),
  (tree_entry(:tall), soil_entry(:buried)),
  (tree_entry(:snag), entry(scree.mark, scree, "scree")),
  (tree_entry(:stump), entry(summit_mark, scree, "summit")),
]

const first_column_width =
  key_pairs.map(((first, _)) => first.width()).max() else panic("the key has entries")

const key_last_row = [tree_entry(:mat), entry(rock_mark, snow, "rock")]

fn draw_key(edit frame: Frame, left: Int) {
  for row, (first, second) in key_pairs {
    first.draw(edit frame, left, row)
    second.draw(edit frame, left + first_column_width + 1, row)
  }

  var column = left
  for last in key_last_row {
    last.draw(edit frame, column, key_pairs.size)
    column += last.width() + 1
  }

  frame.put(column, key_pairs.size, "→ wind", dim)
}

fn KeyEntry.width(self) -> Int { 2 + @name.size }

fn KeyEntry.draw(self, edit frame: Frame, column: Int, row: Int) {
  frame.put(column, row, @sample.glyph, @sample.style)
  frame.put(column + 2, row, @name, dim)
}
