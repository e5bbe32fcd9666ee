// One lane from the side, around the cursor. Each branch is drawn at its real length, and the snow
// is a little clear, so that what it shelters shows through.
import shading
import extra/tui { Frame, Style }
import ./figures { Foot, Look }
import ./mountain { Mountain }
import ./picture { Paint, Picture, paint }
import ./seasons { Season, Site }
import ./spots { Lane, Spot, Step, steps }

// Summer is drawn on this day, when a drift that's still there has begun to cost a seedling dearly.
const midsummer_day = 45

const step_length = 800.0
const rise_per_step = 0.125

const snow_white = paint(248, 251, 255)
const snow_shadow = paint(196, 212, 238)
const stone = paint(92, 90, 100)
const bedrock = paint(46, 44, 54)

data Paints { zenith: Paint, horizon: Paint, far_range: Paint, soil: Paint }

table paints_for(season: Season) -> Paints {
  :winter => Paints { zenith: paint(96, 124, 176), horizon: paint(236, 204, 190), far_range: paint(132, 140, 178), soil: paint(112, 84, 54) }
  :summer => Paints { zenith: paint(84, 146, 220), horizon: paint(206, 228, 240), far_range: paint(128, 160, 190), soil: paint(112, 156, 66) }
}

// `scale` is the pixels in a step. The camera keeps `center` in the middle, with its ground at
// `base` pixels from the bottom.
data Camera { center: Step, scale: Int, middle: Int, base: F64 }

fn Camera.new(picture: Picture, center: Step) -> Camera {
  scale = (picture.height / 5).clamp(4, 8)
  Camera { center, scale, middle: picture.width / 2, base: (F64(picture.height) * 0.24).round() }
}

fn Camera.x_of(self, step: Step) -> Int { @middle + (step - @center) * @scale }
fn Camera.step_at(self, x: Int) -> F64 { F64(@center) + F64(x - @middle) / F64(@scale) }
fn Camera.pixels(self, millimeters: Int) -> F64 { F64(millimeters) / step_length * F64(@scale) }

// Returns the height of the ground in pixels, unrounded. Past the summit, it falls away.
fn Camera.slope_at(self, x: Int) -> F64 {
  step = @step_at(x)
  beyond = max(step - F64(steps - 1), 0.0)
  rise = (step * rise_per_step - beyond * beyond * 0.09) * F64(@scale)

  // The camera rises by whole pixels, so that the ground keeps its shape as it moves.
  @base + rise - (F64(@center) * rise_per_step * F64(@scale)).round()
}

fn Camera.ground_at(self, x: Int) -> F64 { (@slope_at(x) + 0.01).round() }

// `sites` has each spot's conditions in a usual year. `time` only moves the blowing snow.
pub fn draw(
  edit frame: Frame,
  mountain: Mountain,
  sites: [Site],
  cursor: Spot,
  season: Season,
  time: Duration,
) {
  paints = paints_for(season)
  var picture = Picture.new(frame.columns, frame.rows, paints.horizon)
  camera = Camera.new(picture, cursor.step)
  draw_distance(edit picture, camera, paints)

  // The next lane stands behind this one, in the haze.
  if cursor.moved(0, -1) is some(behind) {
    offset = Camera { ..camera, middle: camera.middle + camera.scale / 2 }
    haze = Look.silhouette(paints.far_range.mix(bedrock, 0.2))
    draw_covers(edit picture, offset, mountain, behind.lane, haze)
  }

  draw_summit_flag(edit picture, camera)

  // The snow is solid behind this lane's trees, and a veil in front of them.
  depths = List.filled_by(picture.width, x => snow_depth(camera, x, sites, cursor.lane, season))
  for x, depth in depths { draw_snow(edit picture, camera, x, depth, opacity: 1.0) }
  draw_covers(edit picture, camera, mountain, cursor.lane, figures.natural)
  for x, depth in depths {
    draw_snow(edit picture, camera, x, depth, opacity: 0.3)
    draw_ground(edit picture, camera, x, mountain, cursor.lane, paints)
    spot = nearest_spot(camera.step_at(x), cursor.lane)
    if season is :winter {
      draw_blowing_snow(edit picture, x, camera.slope_at(x) + depth, sites[spot.index()].wind, time)
    } else if depth < 0.5 and mountain.plot(spot).can_take_seed() {
      draw_flower(edit picture, camera, x)
    }
  }

  picture.put_on(edit frame)
  marker_row = frame.rows - 1 - (camera.base / 2.0 - 1.6).to_int_clamped(0, frame.rows)
  frame.put(camera.middle, marker_row, "▲", Style {
    color: :rgb(255, 200, 40),
    background: bedrock.color(),
  })
}

// The far ranges sink as the camera climbs.
fn draw_distance(edit picture: Picture, camera: Camera, paints: Paints) {
  height = F64(picture.height)
  for y in 0..picture.height {
    sky = paints.horizon.mix(paints.zenith, F64(y / 2 * 2) / height * 1.3 - 0.3)
    for x in 0..picture.width { picture.blend(x, y, sky) }
  }

  for x in 0..picture.width {
    along = F64(x + camera.center) / F64(camera.scale)
    peaks = 0.3 * noise(along / 3.0) + 0.08 * noise(along * 1.1)
    top = (height * (0.4 + peaks - 0.004 * F64(camera.center))).round()
    picture.fill_column(x, 0.0, top, paints.far_range)
    picture.fill_column(x, top - (height * (peaks - 0.16) * 0.7).round(), top, snow_shadow, 0.45)
  }
}

fn noise(along: F64) -> F64 { shading.noise(shading.vec2(F32(along), 0.5)) }

// Returns a number from 0 to 1 that's fixed for this column of the ground.
fn Camera.grain(self, x: Int) -> F64 { shading.random(x - @middle + @center * @scale) }

fn nearest_spot(step: F64, lane: Lane) -> Spot {
  Spot { step: step.round().to_int_clamped(0, steps - 1), lane }
}

// Returns the depth in pixels, which slopes from each step to the next.
fn snow_depth(camera: Camera, x: Int, sites: [Site], lane: Lane, season: Season) -> F64 {
  step = camera.step_at(x)
  day = if season is :summer { midsummer_day } else { 0 }
  below = camera.pixels(sites[nearest_spot(step.floor(), lane).index()].snow_on(day))
  above = camera.pixels(sites[nearest_spot(step.ceil(), lane).index()].snow_on(day))
  below + (above - below) * (step - step.floor())
}

fn draw_snow(edit picture: Picture, camera: Camera, x: Int, depth: F64, opacity: F64) {
  if depth < 0.5 { return }
  surface = max((camera.slope_at(x) + depth).round(), camera.ground_at(x) + 1.0)
  picture.fill_column(
    x,
    camera.ground_at(x),
    surface - 1.0,
    snow_white.mix(snow_shadow, 0.4),
    opacity,
  )
  picture.fill_column(x, surface - 1.0, surface, snow_white, opacity)
}

// Streaks of snow run along the surface. There are more where the wind is stronger, so a lee shows
// as clear air.
fn draw_blowing_snow(edit picture: Picture, x: Int, surface: F64, wind: Int, time: Duration) {
  for layer in 0..picture.height / 3 {
    traveled = time.ms() * (3 + layer % 3) / 150
    streak = shading.random((x - traveled).floor_div(2) * 101 + layer)
    if F64(streak) * F64(300 + 90 * layer) < F64(wind) {
      picture.blend(
        x,
        surface.round().to_int_clamped(-picture.height, picture.height) + 1 + layer,
        snow_white,
        0.6,
      )
    }
  }
}

const petals = [paint(250, 214, 70), paint(226, 110, 170), paint(150, 130, 240)]

fn draw_flower(edit picture: Picture, camera: Camera, x: Int) {
  petal = petals.get((camera.grain(x) * 20.0).to_int_clamped(0, 20)) else return
  picture.fill_column(x, camera.ground_at(x), camera.ground_at(x) + 1.0, petal)
}

// It stands just past the last step, where it can't hide a tree.
fn draw_summit_flag(edit picture: Picture, camera: Camera) {
  x = camera.x_of(steps - 1) + camera.scale * 3 / 2
  top = camera.ground_at(x) + camera.pixels(1500).round()
  picture.fill_column(x, camera.ground_at(x), top, bedrock)
  for out in 1..=camera.scale {
    picture.fill_column(x + out, top - F64(camera.scale - out + 2) / 2.0, top, paint(214, 60, 50))
  }
}

fn draw_ground(
  edit picture: Picture,
  camera: Camera,
  x: Int,
  mountain: Mountain,
  lane: Lane,
  paints: Paints,
) {
  ground = camera.ground_at(x)
  has_soil = mountain.plot(nearest_spot(camera.step_at(x), lane)).has_soil
  crust = (if has_soil { paints.soil } else { stone }).mix(bedrock, 0.3 * camera.grain(x))
  picture.fill_column(x, 0.0, ground, crust)
  picture.fill_column(x, 0.0, ground - 1.0 - camera.grain(x).round(), bedrock)
}

fn draw_covers(edit picture: Picture, camera: Camera, mountain: Mountain, lane: Lane, look: Look) {
  for step in 0..steps {
    x = camera.x_of(step)
    foot = Foot { x, y: camera.ground_at(x), pixels_per_meter: camera.pixels(1000) }
    match mountain.plot(Spot { step, lane }).cover {
      :open => {}
      :rock => figures.draw_rock(edit picture, foot, look)
      :tree(tree) => figures.draw_tree(edit picture, foot, tree, look)
    }
  }
}
