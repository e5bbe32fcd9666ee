// Trees and rocks from the side. Each branch is drawn from its own length, so a tree looks like
// whatever its winters have made of it.
import ./crown { Branch, whorl_spacing }
import ./mountain { rock_height }
import ./picture { Paint, Picture, paint }
import ./tree { Tree }

const stump_height = 500

// Where a figure stands in the picture, and how large to draw it.
pub data Foot { x: Int, y: F64, pixels_per_meter: F64 }

fn Foot.pixels(self, millimeters: Int) -> F64 { F64(millimeters) * @pixels_per_meter / 1000.0 }

pub data Look {
  lit: Paint,
  shaded: Paint,
  scoured: Paint,
  bark: Paint,
  dead: Paint,
  cut: Paint,
  rock: Paint,
}

pub const natural = Look {
  lit: paint(34, 104, 58),
  shaded: paint(12, 62, 44),
  scoured: paint(166, 92, 44),
  bark: paint(78, 52, 36),
  dead: paint(112, 100, 94),
  cut: paint(232, 170, 84),
  rock: paint(74, 72, 84),
}

pub fn Look.silhouette(color: Paint) -> Look {
  Look {
    lit: color,
    shaded: color,
    scoured: color,
    bark: color,
    dead: color,
    cut: color,
    rock: color,
  }
}

pub fn draw_rock(edit picture: Picture, foot: Foot, look: Look) {
  radius = foot.pixels(360).round().to_int_clamped(1, picture.width + 1)
  for offset in -radius..=radius {
    roundness = (1.0 - (F64(offset) / (F64(radius) + 0.2)).powi(2)).sqrt()
    top = foot.y + (foot.pixels(rock_height) * roundness).round()
    picture.fill_column(foot.x + offset, foot.y - 1.0, top, look.rock)
  }
}

pub fn draw_tree(edit picture: Picture, foot: Foot, tree: Tree, look: Look) {
  if tree.is_stump() { return draw_stump(edit picture, foot, look) }
  top = foot.y + max(foot.pixels(tree.crown.height).round(), 1.0)
  picture.fill_column(
    foot.x,
    foot.y - 1.0,
    top,
    if tree.is_alive() { look.bark } else { look.dead },
  )
  for branch in tree.crown.branches {
    if branch.length == 0 { continue }
    if tree.is_alive() {
      draw_living_branch(edit picture, foot, branch, look)
    } else if branch.whorl() % 3 == 1 {
      draw_wedge(edit picture, foot, branch, foot.pixels(branch.length) / 2.0, 1.0, look.dead)
    }
  }
}

// Every stump has the same shape, with roots that spread, so that it can't be taken for a seedling.
fn draw_stump(edit picture: Picture, foot: Foot, look: Look) {
  top = foot.y + foot.pixels(stump_height).round()
  picture.fill_column(foot.x, foot.y - 1.0, top, look.bark)
  picture.fill_column(foot.x, top - 1.0, top, look.cut)
  for side in [-1, 1] {
    picture.fill_column(foot.x + side, foot.y - 1.0, foot.y + 1.0, look.bark)
  }
}

// Returns the height of the bottom of a whorl, which is a whole number of pixels.
fn Foot.level(self, whorl: Int) -> F64 { @y + @pixels(whorl * whorl_spacing).round() }

fn draw_living_branch(edit picture: Picture, foot: Foot, branch: Branch, look: Look) {
  bottom = foot.level(branch.whorl())
  top = foot.level(branch.whorl() + 1)

  // Every other whorl is turned away from us, so it looks shorter and darker.
  is_turned = branch.whorl() % 2 == 1
  length = foot.pixels(branch.length) * if is_turned { 0.7 } else { 1.0 }
  needles = if is_turned { look.shaded } else { look.lit }
  draw_wedge(edit picture, foot, branch, length, top - bottom, needles)

  // The trunk is hidden where the windward side is green, and rusty where that has been scoured.
  if branch.facing is :windward {
    is_scoured = 2 * branch.lost > branch.length
    picture.fill_column(foot.x, bottom, top, if is_scoured { look.scoured } else { needles }, 0.7)
  }
}

fn draw_wedge(
  edit picture: Picture,
  foot: Foot,
  branch: Branch,
  length: F64,
  thickness: F64,
  color: Paint,
) {
  outward = if branch.facing is :lee { 1 } else { -1 }
  bottom = foot.level(branch.whorl())
  for reach in 0..length.round().to_int_clamped(0, picture.width) {
    tapered = (thickness * (1.0 - F64(reach) / length)).ceil()
    picture.fill_column(foot.x + outward * (reach + 1), bottom, bottom + tapered, color)
  }
}
