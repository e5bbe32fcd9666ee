import extra/tui { Color }
import ./helpers/forester
import ./helpers/games { Game }
import ./helpers/screens { lines_under_map }
import ./weather { usual }

// On a screen this tall, a pixel is 10 cm.
const screen_rows = 51
const picture_rows = screen_rows - 1 - spots.lanes - lines_under_map  // One is the header.

// `ground` is the top pixel of the ground, and `above` has the pixels from there up.
data Column { ground: Color, above: List<Color> }

// Returns what the game draws this many steps uphill of the cursor's marker.
fn column_at(mountain: Mountain, cursor: Spot, uphill: Int = 0) -> Column {
  var game = Game.on(mountain, (80, screen_rows))
  game.go_to(cursor)
  frame = game.frame()
  marker = frame.text().lines().filter_map(line => line.char_list().find('▲'))[0]

  camera = Camera.new(Picture.new(80, picture_rows, bedrock), cursor.step)
  x = marker + uphill * camera.scale
  pixels = frame.runs()[1..=picture_rows].reversed().flat_map(runs => pixels_at(runs, x))
  level = camera.ground_at(x).to_int() else panic("the ground is in the picture")
  Column { ground: pixels[level - 1], above: pixels[level..] }
}

// Returns the lower and the upper pixel of a cell in this row.
fn pixels_at(runs: [tui.Run], x: Int) -> List<Color> {
  (glyph, style) = runs.flat_map(run => run.text.char_list().map(glyph => (glyph, run.style)))[x]
  if glyph == '▀' { [style.background, style.color] } else { [style.color, style.background] }
}

// The lane behind is all one hazy color, so only the near lane has a figure's own.
fn Column.has(self, figure: Paint) -> Bool {
  veils = [figure, snow_white, snow_white.mix(snow_shadow, 0.4)]
  veils.any(veil => @above.has(figure.mix(veil, 0.3).color()))
}

// Returns whether the snow is drawn this deep, to within a pixel. A tree may hide its surface.
fn Column.has_snow_of(self, depth: Int) -> Bool {
  surfaces = [snow_white.color(), figures.natural.rock.mix(snow_white, 0.3).color()]
  pixels = @above.find_where(pixel => surfaces.has(pixel)).map(top => top + 1) else 0
  (100 * pixels - depth).abs() <= 100
}

test "the side view has the rock and the snow of the cursor's row, and not the next row's" {
  mountain = Mountain.new(1)
  (first_row, second_row) = (Spot { step: 12, lane: 0 }, Spot { step: 12, lane: 1 })
  expect column_at(mountain, second_row).has(figures.natural.rock)
  expect not column_at(mountain, first_row).has(figures.natural.rock)

  // The rows' snow differs most in the rock's lee.
  sites = mountain.sites(usual)
  snow = [first_row, second_row].map(spot => sites[spot.index() + spots.lanes].snow)
  lee = column_at(mountain, second_row, uphill: 1)
  expect lee.has_snow_of(snow[1]) and not lee.has_snow_of(snow[0])
}

test "the cursor's own rock, snow and soil are over its marker, wherever it is" (
  seed: u8,
  step: Step,
) {
  set_time_limit(120s)
  mountain = forester.play(Int(seed), 60, working_years: 10)
  sites = mountain.sites(usual)
  for lane in 0..spots.lanes {
    cursor = Spot { step, lane }
    (plot, column) = (mountain.plot(cursor), column_at(mountain, cursor))

    // Soil is brown, and scree is a bluish gray.
    expect column.ground is :rgb(red, _, blue) and (red > blue) == plot.has_soil

    // A tree's branches can reach over the next spot.
    near = [-1, 0, 1].filter_map(uphill => cursor.moved(uphill, 0))
    if near.any(spot => mountain.plot(spot).cover is :tree(_)) { continue }
    expect column.has(figures.natural.rock) == (plot.cover is :rock)
    expect column.has_snow_of(sites[cursor.index()].snow)
  }
}

test "a stump shows its cut face, and its tree is gone from the side view" {
  var mountain = Mountain.new(1)
  spot = Spot { step: 2, lane: 0 }
  expect not column_at(mountain, spot).has(figures.natural.cut)
  mountain.fell(spot)
  stump = column_at(mountain, spot)
  expect stump.has(figures.natural.cut) and not stump.has(figures.natural.dead)
}
