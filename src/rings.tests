import ./crown { Crown }
import ./helpers/forester
import ./helpers/games { Game }
import ./helpers/screens { at }
import ./seasons { Site }
import ./tree { Hardship }
import ./view { least_rows }

fn ring(year: Int, width: Size, hardship: Hardship = :cold) -> Ring {
  Ring { year, width, snow: 300, days_uncovered: 80, percent_scoured: 0, hardship }
}

test verdict {
  ring(2000, 150)       => :good
  ring(2000, 60, :wind) => :fair
  ring(2000, 59, :wind) => :scoured
  ring(2000, 0, :snow)  => :buried
  ring(2000, 20)        => :cold
}

// Returns the wood that a crown would make in this year if it were spared one of its troubles. It's
// in proportion to the ring's width, but goes below 0 if mending takes more than there is.
fn wood_if_spared(trouble: Verdict, in_autumn: Crown, site: Site) -> Int {
  in_spring = if trouble is :scoured { in_autumn } else { after_winter(in_autumn, site) }
  summer = match trouble {
    :buried => Site { ..site, snow: 0 }
    :cold => Site { ..site, summer: max(site.summer, 100) }
    else => site
  }

  food = in_spring.branches.sum(branch => branch.length * summer.growing_days(branch.height))
  3 * food - 700 * (in_autumn.foliage() - in_spring.foliage())
}

fn after_winter(take crown: Crown, site: Site) -> Crown {
  crown.endure_winter(site)
  crown
}

test "a bad ring blames the trouble that the tree would have done best without" (
  seed: Int,
  years: u8,
) {
  set_time_limit(120s)
  troubles = [Verdict.scoured, :buried, :cold]
  var mountain = forester.play(seed, Int(years), working_years: 10)
  for _ in 0..40 {
    before = copy mountain
    mountain.pass_year()
    for index, site in before.sites(mountain.last_weather) {
      :tree(was) = before.plots[index].cover else continue
      if not was.is_alive() { continue }
      :tree(now) = mountain.plots[index].cover else panic("a living tree has vanished")
      blamed = verdict(now.rings[was.age()])
      if blamed is :good | :fair { continue }
      best = troubles.map(trouble => wood_if_spared(trouble, was.crown, site)).max()
      expect wood_if_spared(blamed, was.crown, site) == best
    }
  }
}

test "a ring blames a cold summer, and not the little snow that lay in it" {
  var game = Game.new()
  game.app.pass_years(364)
  expect game.press(" ").contains("2364 had little snow, steady winds and a short summer.")
  game.go_to(at(7, 3150))
  expect game.press("\r").contains("2364, ring 76: 0.35 mm, too short a summer.")
}

fn chart(rings: [Ring], chosen: Size) -> List<Text> {
  var frame = Frame.new((12, 4))
  draw_chart(edit frame, rings, chosen)
  frame.text().lines().map(line => line.trim_end())
}

test "each year has a bar, and one with no growth has a cross" {
  rings = [ring(1998, 240), ring(1999, 0), ring(2000, 1), ring(2001, 150)]
  expect chart(rings, 1) == ["█  ▂", "█×▁█", " ▲", "  ╵2000"]
}

test "the chart scrolls to keep the chosen year in view" {
  rings = List.filled_by(100, i => ring(2000 + i, if i == 50 { 0 } else { 120 }))
  expect chart(rings, 50)[1..] == ["██████×█████", "      ▲", "      ╵2050"]
  expect chart(rings, 0)[2].starts_with("▲")
  expect chart(rings, 99)[2..] == ["           ▲", "  ╵2090"]
}

test "the chart's arrow leaves the date under it whole" {
  var game = Game.new((80, least_rows))
  game.go_to(at(2, 3000))
  year = each(1990..=1994)
  screen = game.press("\r" + "h".repeat(1999 - year))
  expect screen.contains("{year}, ring ")
  dates = screen.lines().first_where(line => line.contains("╵1980")) else panic("it has no dates")
  expect dates.contains("1990")

  // 1999 is in the last of the 80 columns.
  arrows = screen.lines().filter_map(line => line.char_list().find('▲'))
  expect arrows == [79 - (1999 - year)]
}

type Columns = Int where 12 <= it <= 200

test "every date on the chart is whole and at its own year, and so is the arrow" (
  ring_count: RingCount,
  choice: u16,
  columns: Columns,
) {
  // Play has no last year, so a date can have more than four digits.
  first_year = each(1910, 9975, 123_456)
  chosen = Int(choice) % ring_count
  rings = List.filled_by(ring_count, i => ring(first_year + i, if i == chosen { 0 } else { 120 }))
  var frame = Frame.new((columns, 6))
  draw_chart(edit frame, rings, chosen)
  rows = frame.text().lines().map(line => line.char_list())

  // Only the chosen year has a cross for its bar.
  [cross] = rows.filter_map(row => row.find('×')) else panic("there should be one cross")
  expect rows.filter_map(row => row.find('▲')) == [cross]

  var expected = List<(Int, Text)>()
  for column in 0..min(columns, ring_count) {
    year = first_year + chosen + column - cross
    if year % 10 == 0 and column + 1 + "{year}".size <= columns {
      expected.push((column + 1, "{year}"))
    }
  }

  expect rows.flat_map(row => numbers_in(row)) == expected
}

// Returns each run of digits, and the column where it begins.
fn numbers_in(row: [Char]) -> List<(Int, Text)> {
  var numbers = List<(Int, Text)>(), column = 0
  for run in row.chunks_by(glyph => glyph.is_digit()) {
    if run[0].is_digit() { numbers.push((column, run.map(digit => "{digit}").join(""))) }
    column += run.size
  }

  numbers
}

test "the wood has a line for every year, even where two had no growth" {
  wood = Wood.new([ring(2000, 80), ring(2001, 0, :snow), ring(2002, 0, :wind)])
  colors = List.filled_by(6, pixel => wood.color_at((F64(pixel) + 0.5) * magnified_pixel))
  blue = Verdict.buried.tint.mix(backdrop, 0.4)
  red = Verdict.scoured.tint.mix(backdrop, 0.4)
  expect colors == [early_wood, early_wood, late_wood, blue, red, none]
}

// Draws a trunk of even rings, with a radius of `rows - 2` pixels. Returns whether each pixel from
// the pith outward is on a line, and the caption.
fn cut_face(ring_count: Size, rows: Int) -> (List<Bool>, Text) {
  var frame = Frame.new((4 * rows + 8, rows))
  draw_wood(edit frame, List.filled_by(ring_count, i => ring(2000 + i, 130)), ring_count - 1)

  // With an odd number of rows, the pith is in the lower half of a cell in this one.
  colors = frame.runs()[rows / 2 - 1].flat_map(run => run.text.char_list().map(glyph => {
    if glyph == '▀' { run.style.background } else { run.style.color }
  }))

  is_lined = colors[rows + 2..=2 * rows].map(color => color != early_wood.color())
  (is_lined, frame.text().lines()[rows - 1])
}

test "a line every two years leaves none after the first year" {
  // A year is 1.75 pixels wide.
  (is_lined, caption) = cut_face(12, rows: 23)
  expect caption.contains("A line every 2 years")
  expect is_lined[1..=7] == [false, false, true, true, false, false, true]
}

type RingCount = Int where 1 <= it <= 500
type HalfRows = Int where 6 <= it <= 30

test "the cut face has a line as often as its caption says, and no others" (
  ring_count: RingCount,
  half_rows: HalfRows,
) {
  rows = 2 * half_rows + 1
  (is_lined, caption) = cut_face(ring_count, rows)
  years = years_per_line(ring_count, F64(rows - 2))
  expect caption.contains(if years == 1 { "The whole trunk" } else { "every {years} years" })

  // A line is blurred over the pixels near it. The pith and the bark are left out.
  spacing = F64(years * (rows - 2)) / F64(ring_count)
  for pixel in 1..rows - 2 {
    radius = F64(pixel).hypot(0.3)
    from_line = (radius - (radius / spacing).round() * spacing).abs()
    if from_line < 0.5 { expect is_lined[pixel] }
    if from_line > 0.8 { expect not is_lined[pixel] }
  }
}
