// What the screen shows, and what each key does.
import colors { ColorSupport }
import extra/term_ui as ui
import extra/tui { Run, Style }
import ./app { App }
import ./autosave { Status }
import ./game_file { Trouble }
import ./help
import ./map
import ./mountain { Mountain, Plot, moves_per_year, seeds_per_year }
import ./profile
import ./prospects { Prospect }
import ./rings
import ./seasons { Site }
import ./spots { Step, lanes }
import ./tree { Ring, Tree }
import ./units { altitude, hundredths, meters }
import ./weather

pub const least_rows = 22
const stride = 8
const wind_frame = 125ms
pub const running_year = 250ms
const accent = Style { color: :yellow, bold: true }
const warning = Style { color: :red, bold: true }

// This runs again after every key or timer, so the state only changes inside a handler.
pub fn show(edit app: App, status: Status, palette: ColorSupport = :true_color) {
  ui.with_size((columns, rows) => {
    if status is :failed(trouble) { ui.label(not_saved(trouble), style: warning) }
    if columns >= map.least_width and rows >= least_rows {
      return show_screen(edit app, status, palette)
    }

    ui.text("The mountain needs a terminal of {map.least_width} by {least_rows}. Ctrl-C quits.")
  })
}

fn not_saved(trouble: Trouble) -> Text { "The forest isn't saved: {trouble.reason()}." }

fn show_screen(edit app: App, status: Status, palette: ColorSupport) {
  match app.mode {
    :help => {
      help.show(app.mountain.seed, has_warning: status is :failed(_))
      handle_help_keys(edit app)
    }
    :slope => {
      show_slope(app, palette)
      handle_slope_keys(edit app)

      // Time waits while a rock is being carried.
      is_due = app.is_running and app.lifted is none and ui.every("year", running_year)
      if is_due { app.pass_years(1) }
    }
    :rings(chosen) => {
      :tree(tree) = app.plot().cover else panic("rings are only opened on a tree")
      show_rings(tree, chosen)
      handle_ring_keys(edit app)
    }
    :felling => {
      show_slope(app, palette)
      felling_dialog(edit app)
    }
    :quitting => {
      show_slope(app, palette)
      quit_dialog(edit app, status)
    }
  }
}

fn handle_help_keys(edit app: App) {
  if is_either_pressed(:enter, ' ') or is_either_pressed(:escape, '?') { app.return_to_slope() }
  if ui.is_pressed(:char('q')) { app.ask_to_quit() }
}

fn felling_dialog(edit app: App) {
  ui.dialog("fell", "Fell this tree?", width: :fixed(55), () => {
    ui.text("It takes a move, and is final once the year passes.")
    key_line([("y", "fell it"), ("n", "leave it")])
    if ui.is_pressed(:char('y')) { app.fell() }
    if is_either_pressed(:escape, 'n') { app.spare_tree() }
  })
}

fn quit_dialog(edit app: App, status: Status) {
  ui.dialog("quit", "Leave the mountain?", () => {
    match status {
      :saving => ui.text("Saving the forest…")
      :saved => ui.text("The forest is saved.")
      :failed(trouble) => ui.text(not_saved(trouble))
    }

    key_line([("y", "quit"), ("n", "stay")])
    if ui.is_pressed(:char('y')) { ui.quit() }
    if is_either_pressed(:escape, 'n') { app.return_to_slope() }
  })
}

// This is the whole screen for `--new`, until it's answered.
pub fn give_up_dialog(edit is_yes: Bool, year: Size) {
  ui.dialog("give up", "Give up that forest?", () => {
    ui.text("Your kept forest is in the year {year}. A new game replaces it for good.")
    key_line([("y", "give it up"), ("n", "keep it")])
    if ui.is_pressed(:char('y')) {
      is_yes = true
      ui.quit()
    }

    if is_either_pressed(:escape, 'n') { ui.quit() }
  })
}

// A lifted rock is drawn under the cursor, with the drift that it would make there.
fn show_slope(app: App, palette: ColorSupport) {
  if app.preview() is some(moved) {
    show_mountain(app, moved, palette)
  } else {
    show_mountain(app, app.mountain, palette)
  }
}

fn show_mountain(app: App, shown: Mountain, palette: ColorSupport) {
  // The timer's only job is to keep the snow blowing.
  if app.season is :winter { _ = ui.every("wind", wind_frame) }
  time = ui.elapsed()
  sites = shown.sites(weather.usual)
  outlooks = prospects.outlooks(shown)
  header(app)
  ui.canvas((edit frame) => profile.draw(edit frame, shown, sites, app.cursor, app.season, time))
  ui.canvas(
    height: :fixed(lanes),
    (edit frame) => map.draw(edit frame, shown, outlooks, app.cursor, palette),
  )
  ui.label(describe_spot(app.cursor.step, shown.plot(app.cursor), sites[app.cursor.index()]))
  ui.label(
    if app.notice.is_empty() { hint(app, outlooks[app.cursor.index()]) } else { app.notice },
    style: Style { color: :yellow },
  )
  key_line([
    ("←↑↓→", "go"),
    ("p", "plant"),
    ("m", "rock"),
    ("x", "cut"),
    ("space", "year"),
    ("r", if app.is_running { "stop" } else { "run" }),
    ("enter", "rings"),
    ("?", "help"),
    ("q", "quit"),
  ])
}

fn header(app: App) {
  mountain = app.mountain
  line = if mountain.tree_line() is some(step) { altitude(step) } else { "lost" }

  ui.styled_text(
    runs: [
      Run { text: "Year {mountain.year}", style: accent },
      Run { text: "   Tree line {line}", style: Style { bold: true } },
      Run { text: goal(app), style: Style { dim: true } },
      Run { text: "   Seeds {tokens(mountain.seeds_left, seeds_per_year)}" },
      Run { text: "   Moves {tokens(mountain.moves_left, moves_per_year)}" },
    ],
    wraps: false,
  )
}

fn goal(app: App) -> Text {
  if app.summit_year is some(year) { return ", summit won in {year}" }
  ", summit {altitude(spots.summit)}"
}

fn tokens(left: Size, total: Size) -> Text { "●".repeat(left) + "○".repeat(total - left) }

fn describe_spot(step: Step, plot: Plot, site: Site) -> Text {
  cover: Text = match plot.cover {
    :open => if plot.has_soil { "Soil" } else { "Scree" }
    :rock => "Rock"
    :tree(tree) => describe_tree(tree)
  }

  thawed = site.days_uncovered(0).with_noun("day", "days")
  "{altitude(step)}: {cover}. Snow {meters(site.snow)}, wind {site.wind}, {thawed} thawed."
}

fn describe_tree(tree: Tree) -> Text {
  height: Text = if tree.is_stump() { "" } else { ", {meters(tree.crown.height)}" }
  "{tree.form().title}{height}, {tree.age().with_noun("ring", "rings")}"
}

const rings_hint = "Press Enter to see this trunk's rings."

fn hint(app: App, outlook: Prospect) -> Text {
  if app.lifted is not none {
    return "Choose a place for the rock, and press m. Esc leaves it."
  }

  match app.plot().cover {
    :rock => "A rock catches snow on its uphill side, and warms what's beside it. m moves it."
    :tree(tree) if tree.is_alive() => rings_hint
    :tree(_) => "{rings_hint} {prospects.short_advice(outlook)}"
    _ if not app.plot().has_soil => "Nothing can be planted here until older trees have made soil."
    else => outlook.advice
  }
}

// The slope's keys fill all 80 columns, so there's no gap after the last.
fn key_line(keys: [(Str, Str)]) {
  runs = keys.flat_map(((key, action)) => [
    Run { text: "  " },
    Run { text: key, style: Style { bold: true } },
    Run { text: " {action}", style: Style { dim: true } },
  ])

  ui.styled_text(runs: runs[1..], wraps: false)
}

fn is_either_pressed(key: tui.Key, letter: Char) -> Bool {
  ui.is_pressed(key) or ui.is_pressed(:char(letter))
}

fn handle_slope_keys(edit app: App) {
  if is_either_pressed(:left, 'h') { app.move_cursor(-1, 0) }
  if is_either_pressed(:right, 'l') { app.move_cursor(1, 0) }
  if is_either_pressed(:up, 'k') { app.move_cursor(0, -1) }
  if is_either_pressed(:down, 'j') { app.move_cursor(0, 1) }
  if is_either_pressed(:page_down, 'H') { app.move_cursor(-stride, 0) }
  if is_either_pressed(:page_up, 'L') { app.move_cursor(stride, 0) }
  if ui.is_pressed(:char('p')) { app.plant() }
  if ui.is_pressed(:char('m')) { app.lift_or_set_rock() }
  if ui.is_pressed(:char('x')) { app.ask_to_fell() }
  if ui.is_pressed(:char('u')) { app.take_back() }
  if ui.is_pressed(:escape) { app.put_rock_back() }
  if ui.is_pressed(:char(' ')) { app.pass_years(1) }
  if ui.is_pressed(:char('d')) { app.pass_years(10) }
  if ui.is_pressed(:char('r')) { app.start_or_stop() }
  if ui.is_pressed(:enter) { app.open_rings() }
  if ui.is_pressed(:char('s')) { app.turn_season() }
  if ui.is_pressed(:char('?')) { app.open_help() }
  if ui.is_pressed(:char('q')) { app.ask_to_quit() }
}

fn show_rings(tree: Tree, chosen: Size) {
  ring = tree.rings[chosen]
  verdict = rings.verdict(ring)
  ui.label(life_story(tree), style: accent)
  ui.canvas((edit frame) => rings.draw_wood(edit frame, tree.rings, chosen))
  ui.canvas(height: :fixed(6), (edit frame) => rings.draw_chart(edit frame, tree.rings, chosen))
  growth: Text = if ring.width == 0 { "no growth" } else { "{hundredths(ring.width)} mm" }
  ui.label("{ring.year}, ring {chosen + 1}: {growth}, {verdict.summary}.", style: Style {
    color: verdict.tint.color(),
    bold: true,
  })

  ui.label(describe_ring(ring))
  key_line([("← →", "year"), ("↑ ↓", "decade"), ("esc", "back")])
}

fn life_story(tree: Tree) -> Text {
  life: Text = match tree.death {
    none => "growing since {tree.first_year}"
    some(death) => "{tree.first_year} to {tree.first_year + tree.age() - 1}, {death.epitaph}"
  }

  // A tree is felled before it can live that year, so that's the year after its last ring.
  date: Text = if tree.is_stump() { " in {tree.first_year + tree.age()}" } else { "" }
  "{describe_tree(tree)}, {life}{date}"
}

fn describe_ring(ring: Ring) -> Text {
  "Snow {meters(ring.snow)}. Wind took {ring.percent_scoured}% of its branches. "
    + "Its tip had {ring.days_uncovered.with_noun("day", "days")} uncovered."
}

fn handle_ring_keys(edit app: App) {
  if is_either_pressed(:left, 'h') { app.move_through_rings(-1) }
  if is_either_pressed(:right, 'l') { app.move_through_rings(1) }
  if is_either_pressed(:down, 'j') { app.move_through_rings(-10) }
  if is_either_pressed(:up, 'k') { app.move_through_rings(10) }
  if ui.is_pressed(:enter) or is_either_pressed(:escape, 'q') { app.return_to_slope() }
}
