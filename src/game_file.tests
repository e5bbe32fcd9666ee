import file_details
import system { FakeDisk }
import ./app { App }

with Fs, Disk, FileInfo, FileControl = FakeDisk.new()

// Returns a saved game that's in this year.
fn game_in(year: Int) -> List<u8> {
  var app = App.new(1)
  app.pass_years(year - 2000)
  app.snapshot().encode()
}

fn year_in(path: Path) -> Int? {
  var file = GameFile.new(path)
  file.open()?.mountain.year
}

fn playing(path: Path, year: Int) -> GameFile {
  var file = GameFile.new(path)
  _ = file.open()
  file.save(game_in(year))
  file
}

test "a game is one file, which opens as it was last saved" {
  expect year_in("a") is none and Fs.files.is_empty()
  for year in [2000, 2001] {
    _ = playing("a", year)
    expect year_in("a") == year and io.list_names(".") == ["a"]
  }
}

test "no other copy can open a game until the first lets go, however often that saves" {
  var first = playing("a", 2000)
  for year in 2001..2004 {
    expect year_in("a") fails :in_use
    first.save(game_in(year))
  }

  _ = playing("b", 2000)
  _ = take first
  expect year_in("a") == 2003
}

test "a link is the same game as the file that it leads to" {
  file_details.make_symlink("a", "link")
  var first = playing("link", 2000)
  first.save(game_in(2001))
  expect year_in("a") fails :in_use
  _ = take first
  expect year_in("a") == 2001
}

test "a game that may only be read opens, and stays as it is" {
  _ = playing("a", 2000)
  file_details.chmod("a", 0o444)
  var file = playing("a", 2000)
  expect file.save(game_in(2001)) fails :disk(:denied)
  expect io.read("a") == game_in(2000)
}

test "a folder isn't a game" {
  io.make_folders("folder")
  expect year_in("folder") fails :disk(:is_folder)
  expect year_in("missing/") fails :disk(:is_folder)
}

test "of two copies that found no file, the later never replaces the earlier's game" {
  var late = GameFile.new("a")
  expect late.open() is none
  early = playing("a", 2005)
  expect late.save(game_in(2000)) fails :in_use
  _ = take early
  expect late.save(game_in(2000)) fails :replaced
  expect io.read("a") == game_in(2005)
}

test "what's put in a game's place is left alone, and a game that's removed is made again" {
  var file = playing("a", 2000)
  other = each(game_in(2005), copy "shopping list".bytes)
  if each(true, false) { io.save("a", other) } else { io.open_to_write("a").write_at(0, other) }
  before = io.read("a")
  expect file.save(game_in(2001)) fails :replaced
  expect io.read("a") == before

  io.remove("a")
  file.save(game_in(2001))
  expect io.read("a") == game_in(2001)
}

test "a failed save leaves a whole game and no draft, and the next one works" {
  var file = playing("a", 2000)
  Fs.failing_changes = [each(0..6)]
  file.save(game_in(2001)) catch _ {}
  expect [game_in(2000), game_in(2001)].has(io.read("a")) and io.list_names(".") == ["a"]
  Fs.failing_changes = []
  file.save(game_in(2002))
  expect io.read("a") == game_in(2002)
}

test "a power cut during a save leaves the old game or the new, and the new if it was called saved" {
  (before, after) = (game_in(2000), game_in(2001))
  var file = playing("a", 2000), is_saved = true
  Disk.power_loss_after = each(0..7)
  file.save(after) catch _ { is_saved = false }
  _ = take file
  Disk.restart(each(0..10))
  expect io.read("a") == after or (io.read("a") == before and not is_saved)
}
