// Felling a tree with x, and the stump that it leaves.
import ../helpers/forester
import ../helpers/games { Game, Input }
import ../helpers/screens { advice_line, at, glade, mark_at }
import ../mountain { Mountain }
import ../units { altitude }
import ../view { least_rows, running_year }

type Turn = input(Input) | fell_nearby | start_or_stop | take_back | wait

// Returns all that's shown under the title for each of the last rings of the trunk at the cursor.
fn Game.read_rings(edit self, count: Size) -> List<Text> {
  var pages = List<Text>()
  for page in 0..count {
    pages.push(@press(if page == 0 { "\r" } else { "h" }).lines()[1..].join("\n"))
  }

  _ = @press("\r")
  pages
}

test "felling a tree takes its drift away at once, for one of the two moves" {
  var game = Game.new()
  game.go_to(at(1, 3030))
  expect game.press("").contains("Snow 1.66 m")
  expect game.press("hx").contains("Fell this tree?") and game.app.plot().has_living_tree()
  expect advice_line(game.press("y")) == "You fell the tree."
  once = game.press("l")
  expect once.contains("Snow 1.38 m") and once.contains("Moves ●○")
  expect once.contains("Tree line 3,020 m")
  twice = game.press("hhxyll")
  expect twice.contains("Snow 1.00 m") and twice.contains("Moves ○○")

  plots = game.app.mountain.plots
  game.go_to(at(2, 3000))
  expect advice_line(game.press("xy")) == "You have no moves left this year to fell it with."
  game.go_to(at(2, 3120))
  expect advice_line(game.press("m")) == "You can't move any more rocks this year."
  expect advice_line(game.press("x")) == "There's no living tree here."
  expect game.press("").contains("Seeds ●●●") and game.app.mountain.plots == plots
}

test "a felling that's called off or refused costs nothing" {
  var game = Game.new()
  (spot, keys, news) = each(
    (at(1, 3020), "xn", "You leave the tree standing."),
    (at(1, 3020), "x\x1b", "You leave the tree standing."),
    (at(1, 3000), "x", "There's no living tree here."),
    (at(2, 3120), "x", "There's no living tree here."),
  )

  game.go_to(spot)
  screen = game.press(keys)
  expect advice_line(screen) == news and not screen.contains("Fell this tree?")
  expect game.press("y").contains("Moves ●●") and game.app.mountain.plots == Mountain.new(1).plots
}

test "the question at x says when a felling is final, on the smallest screen" {
  var game = Game.new((80, least_rows))
  game.go_to(at(1, 3020))
  expect game.press("x").contains("It takes a move, and is final once the year passes.")
}

test "no other key answers the question, or moves it to another tree" {
  var game = Game.new()
  game.go_to(at(1, 3020))
  expect game.press("xxhjpm drq?\r").contains("Fell this tree?")
  expect game.app.cursor == at(1, 3020) and game.app.mountain.plots == Mountain.new(1).plots
}

test "x doesn't ask about a tree that dies in a year that has just come due" {
  var game = Game.new()

  // This seedling starves in the glade in 2001.
  game.go_to(glade)
  _ = game.press("p r")
  expect game.app.plot().has_living_tree()
  game.session.advance(running_year)
  screen = game.press("x")
  expect screen.contains("Year 2002") and advice_line(screen) == "There's no living tree here."
}

test "x puts a lifted rock back, whatever comes of it" {
  var game = Game.new()
  game.go_to(at(2, 3120))
  _ = game.press("m" + each("x", "hx", "HHxn", "HHxy"))
  expect game.app.lifted is none and game.app.mountain.plot(at(2, 3120)).cover is :rock
}

test "a felled seedling with no ring leaves open soil, and its seed is spent" {
  var game = Game.new()
  game.go_to(at(1, 3000))
  screen = game.press("pxy")
  expect screen.contains("3,000 m: Soil.") and screen.contains("Seeds ●●○   Moves ●○")
  expect game.app.mountain.plots == Mountain.new(1).plots
}

test "a stump has its own mark, and shows its tree's rings until it rots" {
  var game = Game.new((80, least_rows))
  spot = at(1, 3020)
  game.go_to(spot)
  before = game.read_rings(69)
  screen = game.press("xyhl")
  expect mark_at(screen, spot) == '┴' and screen.contains("3,020 m: Stump, 69 rings. Snow ")
  expect advice_line(screen).ends_with("rings. A seed would have no summer here.")
  for (keys, year) in [("", 2000), ("dddd ", 2041)] {
    expect game.press(keys).contains("Year {year}")
    expect game.press("\r").starts_with("Stump, 69 rings, 1931 to 1999, felled in 2000")
    _ = game.press("\r")
    expect game.read_rings(69) == before
  }

  expect game.press(" ").contains("Year 2042") and game.app.plot().cover is :open
}

test "a felling that lowers or loses the tree line says so, and a win stays won" {
  set_time_limit(120s)
  var game = Game.on(forester.play(1, 300, working_years: 10))
  _ = game.press(" ")
  won = game.app.summit_year else panic("the summit has a tall tree")
  while game.app.mountain.tree_line() is some(was) {
    game.go_to(game.highest(plot => plot.cover is :tree(tree) and tree.is_tall()))
    screen = game.press("xy")
    (line, news) = match game.app.mountain.tree_line() {
      none => ("lost", " The tree line is lost.")
      some(now) if now == was => (altitude(now), "")
      some(now) => (altitude(now), " The tree line falls back to {altitude(now)}.")
    }

    expect advice_line(screen) == "You fell the tree.{news}"
    expect screen.contains("Tree line {line}, summit won in {won}")
    if game.app.mountain.moves_left == 0 and line != "lost" { _ = game.press(" ") }
  }
}

test "running years wait for the answer to a felling, and go on after a no" {
  var game = Game.new()
  game.go_to(at(1, 3020))
  _ = game.press("rx")
  expect game.wait(1s).contains("Year 2000")
  _ = game.press(each("n", "\x1b"))
  expect game.wait(1s).contains("Year 2004")
}

test "a felling stops the years, so that it can be taken back" {
  var game = Game.new()
  game.go_to(at(1, 3020))
  _ = game.press("rx")
  expect game.wait(each(0s, 1s)).contains("Year 2000")
  _ = game.press("y")
  felled = game.wait(2s)
  expect felled.contains("Year 2000") and advice_line(felled) == "You fell the tree."
  expect felled.contains("Stump, 69 rings") and felled.contains("r run")

  standing = game.press("u")
  expect advice_line(standing) == "The tree stands again."
  expect standing.contains("Tall tree, 2.12 m, 69 rings") and standing.contains("Moves ●●")
  expect game.wait(2s).contains("Year 2000")
}

test "after a felling, no year passes until I pass one or start the years" (turns: List<Turn>) {
  set_time_limit(120s)
  var game = Game.new(), felled_in: Size? = none
  game.go_to(at(1, 3020))
  _ = game.press("sr")
  for turn in turns.first_items(20) + [Turn.wait] {
    keys = match turn {
      :input(input) => input.keys
      :fell_nearby => "jxy"
      :start_or_stop => "r"
      :take_back => "u"
      :wait => ""
    }

    for key in keys.chars {
      if game.app.mode is :felling and key == 'y' { felled_in = game.app.mountain.year }
      if game.app.mode is :slope and key is ' ' | 'r' { felled_in = none }
      _ = game.press("{key}")
    }

    if turn is :wait { _ = game.wait(running_year) }
    expect felled_in is none or felled_in == game.app.mountain.year
  }
}

test "only a yes takes a living tree, and a year never has more than two moves" (
  inputs: List<Input>,
) {
  set_time_limit(120s)
  var game = Game.new(), moves = 0

  // Bring a rock to the trees, so that a few keys can reach both.
  for (spot, keys) in [(at(2, 3120), "m"), (at(1, 3000), "m ")] {
    game.go_to(spot)
    _ = game.press(keys)
  }

  var screen = game.press("l")
  for key in inputs.first_items(40).flat_map(input => input.keys.char_list()) {
    (before, cursor) = (copy game.app.mountain, game.app.cursor)
    is_yes = key == 'y' and screen.contains("Fell this tree?")
    screen = game.press("{key}")
    now = game.app.mountain
    if now.year > before.year {
      moves = 0
      continue
    }

    felled = forester.living_trees(before).filter(spot => now.plot(spot) != before.plot(spot))
    expect felled == if is_yes { [cursor] } else { [] }
    moves += felled.size
    for index, was in before.plots {
      if was.cover is :rock and now.plots[index].cover is not :rock { moves += 1 }
    }

    expect moves <= 2 and now.moves_left == 2 - moves
  }
}
