import extra/tui { Frame }
import ./seasons { Site }

// Returns the outline of a tree that has had 80 years of this wind, at five pixels to a meter.
fn outline(wind: Int, is_felled: Bool = false) -> List<Text> {
  var tree = Tree.sprout(2000, 400)
  for _ in 0..80 {
    if tree.is_alive() { tree.live_year(Site { snow: 350, wind, summer: 90 }) }
  }

  if is_felled { tree.fell() }
  var picture = Picture.new(12, 4, paint(255, 255, 255)), frame = Frame.new((12, 4))
  foot = Foot { x: 4, y: 0.0, pixels_per_meter: 5.0 }
  draw_tree(edit picture, foot, tree, Look.silhouette(paint(0, 0, 0)))
  picture.put_on(edit frame)
  frame.text().lines().map(line => line.trim_end())
}

test "a mat is long and low" { expect outline(100) == ["", "", "    ▄▄▄", " ▄▄▄▄▄▄▄▄▄"] }

test "a flag points downwind from a bare trunk, above its skirt" {
  expect outline(50) == ["", "    ▄▄▄", "    ▄▄▄", " ▄▄▄▄▄▄▄▄▄"]
}

test "a stump is a short trunk with roots, whatever the tree was" {
  expect outline(each(8, 50, 100), is_felled: true) == ["", "", "    ▄", "   ▄▄▄"]
}
