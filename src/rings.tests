fn ring(year: Int, width: Size, snow: Int = 300, percent_scoured: Size = 0) -> Ring {
  Ring { year, width, snow, days_uncovered: 80, percent_scoured }
}

test verdict {
  ring(2000, 150)                                => :good
  ring(2000, 60, percent_scoured: 20)            => :fair
  ring(2000, 59, snow: 900, percent_scoured: 20) => :scoured
  ring(2000, 0, snow: 900)                       => :buried
  ring(2000, 20)                                 => :cold
}

fn chart(rings: [Ring], chosen: Size) -> List<Text> {
  var frame = Frame.new((12, 3))
  draw_chart(edit frame, rings, chosen)
  frame.text().lines().map(line => line.trim_end())
}

test "each year has a bar, and one with no growth has a cross" {
  rings = [ring(1998, 240), ring(1999, 0), ring(2000, 1), ring(2001, 150)]
  expect chart(rings, 1) == ["█  ▂", "█×▁█", " ▲╵2000"]
}

test "the chart scrolls to keep the chosen year in view" {
  rings = List.filled_by(100, i => ring(2000 + i, if i == 50 { 0 } else { 120 }))
  expect chart(rings, 50)[1..] == ["██████×█████", "      ▲2050"]
  expect chart(rings, 0)[2].starts_with("▲") and chart(rings, 99)[2] == "  ╵2090    ▲"
}

test "the wood has a line for every year, even where two had no growth" {
  wood = Wood.new([ring(2000, 80), ring(2001, 0, snow: 900), ring(2002, 0, percent_scoured: 50)])
  colors = List.filled_by(6, pixel => wood.color_at((F64(pixel) + 0.5) * magnified_pixel))
  blue = Verdict.buried.tint.mix(backdrop, 0.4)
  red = Verdict.scoured.tint.mix(backdrop, 0.4)
  expect colors == [early_wood, early_wood, late_wood, blue, red, none]
}
