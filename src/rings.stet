// A trunk's growth rings: the cut face, a closer look at the chosen ring, and a bar for each year.
import extra/tui { Frame, Style }
import ./picture { Paint, Picture, paint }
import ./tree { Ring }

pub table Verdict | summary: Str              | tint: Paint {
  good            | "a good year"             | paint(120, 200, 90)
  fair            | "a fair year"             | paint(214, 180, 120)
  scoured         | "scoured by the wind"     | paint(226, 96, 50)
  buried          | "too long under the snow" | paint(110, 170, 250)
  cold            | "too short a summer"      | paint(176, 140, 220)
}

// Returns how the year went, and for a bad one, what was most to blame.
pub fn verdict(ring: Ring) -> Verdict {
  if ring.width >= 150 { return :good }
  if ring.width >= 60 { return :fair }
  match ring.hardship {
    :wind => :scoured
    :snow => :buried
    :cold => :cold
  }
}

const backdrop = paint(22, 24, 28)
const early_wood = paint(226, 188, 138)
const late_wood = paint(128, 78, 40)
const bark = paint(66, 46, 36)
const highlight = paint(255, 236, 40)

// These are in hundredths of a millimeter, as rings are. Every year is drawn with a dark line at
// its end, so that one with no growth can be seen and counted.
const line_width = 40.0
const magnified_pixel = 40.0

// `edges` has the distance from the pith to the outside of each ring.
data Wood { rings: [Ring], edges: List<F64> }

fn Wood.new(rings: [Ring]) -> Wood {
  var edges = List<F64>(), edge = 0.0
  for ring in rings {
    edge += F64(ring.width) + line_width
    edges.push(edge)
  }

  Wood { rings, edges }
}

// Returns none outside the last ring.
fn Wood.color_at(self, radius: F64) -> Paint? {
  index = @edges.partition_point(edge => edge <= radius)
  ring = try @rings.get(index)
  year = verdict(ring)
  if @edges[index] - radius > line_width { return early_wood }
  if year is :good | :fair { late_wood } else { year.tint.mix(backdrop, 0.4) }
}

// The first ring begins at the pith.
fn Wood.inner_edge(self, index: Size) -> F64 {
  if index == 0 { 0.0 } else { @edges[index - 1] }
}

fn Wood.radius(self) -> F64 { @edges[@edges.size - 1] }

pub fn draw_wood(edit frame: Frame, rings: [Ring], chosen: Size) {
  require chosen < rings.size

  var picture = Picture.new(frame.columns, frame.rows, backdrop)
  wood = Wood.new(rings)
  disc_width = min(picture.height + 4, picture.width / 2)
  radius = max(F64(min(disc_width, picture.height)) / 2.0 - 2.0, 1.0)
  years = years_per_line(rings.size, radius)
  draw_disc(edit picture, wood, chosen, disc_width / 2, radius, years)
  draw_magnified(edit picture, wood, chosen, disc_width)
  picture.put_on(edit frame)

  caption = Style { color: :rgb(150, 150, 156), background: backdrop.color() }
  scale: Text = if years == 1 { "The whole trunk" } else { "A line every {years} years" }
  frame.put((disc_width - scale.size) / 2, frame.rows - 1, scale, caption)
  frame.put(disc_width, frame.rows - 1, "Close up: a line every year", caption)
}

// A whole trunk has more rings than pixels, so only some of its lines are drawn.
fn years_per_line(ring_count: Size, radius: F64) -> Int {
  fewest = (F64(ring_count) * 2.7 / radius).ceil().to_int_clamped(1, ring_count)
  if fewest <= 5 { fewest } else { fewest.round_up(5) }
}

// The wood between two lines is darker if its years were leaner.
fn draw_disc(
  edit picture: Picture,
  wood: Wood,
  chosen: Size,
  middle: Int,
  radius: F64,
  years: Int,
) {
  pixel = wood.radius() / radius
  for x in 0..2 * middle {
    for y in 2..picture.height {
      distance = F64(x - middle).hypot(F64(y - picture.height / 2 - 1) + 0.3)
      picture.blend(x, y, bark, radius + 1.5 - distance)
      index = wood.edges.partition_point(edge => edge <= distance * pixel)
      if index == wood.rings.size { continue }

      first = index / years * years
      band = wood.rings[first..].first_items(years)
      growth = F64(band.sum(ring => ring.width)) / F64(band.size)
      picture.blend(x, y, late_wood.mix(early_wood, 0.15 + growth / 130.0))
      for edge in [wood.inner_edge(first), wood.edges[first + band.size - 1]] {
        picture.blend(x, y, late_wood, 1.2 - (distance - edge / pixel).abs() * 1.5)
      }

      picture.blend(x, y, highlight, 1.3 - (distance - wood.edges[chosen] / pixel).abs() * 1.7)
    }
  }
}

// Draws the wood around the chosen ring. Its curve is exaggerated, or the rings would look
// straight.
fn draw_magnified(edit picture: Picture, wood: Wood, chosen: Size, left: Size) {
  outer = wood.edges[chosen]
  inner = wood.inner_edge(chosen)
  middle = (left + picture.width) / 2
  for y in 2..picture.height - 1 {
    bend = (y - picture.height / 2).pow(2) / picture.height
    for x in left..picture.width {
      radius = outer + (F64(x + bend - middle) - 0.5) * magnified_pixel
      if not (0.0 <= radius < wood.radius() + 3.0 * magnified_pixel) { continue }
      picture.blend(x, y, wood.color_at(radius) else bark)
      if inner <= radius < outer { picture.blend(x, y, highlight, 0.65) }
    }
  }
}

const bar_tops = ["▁", "▂", "▃", "▄", "▅", "▆", "▇", "█"]
const widest_bar = 240

// Draws a bar for each year that fits, with the chosen one in view. Below the bars are a row for
// the arrow and a row of dates, so that neither can hide the other.
pub fn draw_chart(edit frame: Frame, rings: [Ring], chosen: Size) {
  first = max(min(chosen - frame.columns / 2, rings.size - frame.columns), 0)
  axis = frame.rows - 2
  for column, ring in rings[first..].first_items(frame.columns) {
    background: tui.Color = if first + column == chosen { :rgb(96, 96, 104) } else { :usual }
    style = Style { color: verdict(ring).tint.color(), background }
    eighths = (ring.width * axis * 8).ceil_div(widest_bar)
    for level in 0..axis {
      filled = min(eighths - 8 * level, 8)
      glyph = if filled > 0 { bar_tops[filled - 1] } else if level == 0 { "×" } else { " " }
      frame.put(column, axis - 1 - level, glyph, style)
    }

    date = "╵{ring.year}"
    is_dated = ring.year % 10 == 0 and column + date.char_count() <= frame.columns
    if is_dated { frame.put(column, axis + 1, date, Style { dim: true }) }
  }

  frame.put(chosen - first, axis, "▲", Style { color: :yellow })
}
