// treeline [--seed N] [--game FILE] [--new]
//
// A game in which you coax a forest up a windy mountain.
import cli
import io
import screen_io { ScreenIo }
import settings
import system
import tasks
import terminal
import extra/term_ui as ui
import ./app { App }
import ./autosave { Autosave }
import ./game_file { GameFile, Trouble }
import ./view

// Coax a forest up a windy mountain. The game is saved as you play, and continues when you return.
data Options {
  seed: Int?,       // choose the mountain and its weather, which are otherwise random
  game: cli.File?,  // keep the game in FILE, and not in ~/.local/state/treeline
  new: Bool,        // begin again, after asking whether to give up the kept game
}

Options is cli.Cli { seed as "--seed N", game as "--game FILE" }

// How long the program has to finish after a signal such as SIGTERM.
const time_to_stop = 5s

// A start that can't take over the terminal saves nothing.
claim before GameFile.save(_, _) inside terminal.full_screen { true }
claim never uses files except [GameFile.open, GameFile.save]

fn file_for(options: Options) -> GameFile {
  if options.game is some(given) { return GameFile.new(given.path()) }
  folder = settings.path("XDG_STATE_HOME/treeline")
    else settings.path("HOME/.local/state/treeline")
    else fail settings.invalid("HOME", "it isn't set, so name the game's file with --game")
  name: Text = if options.seed is some(seed) { "seed-{seed}" } else { "game" }
  GameFile.new("{folder}/{name}", folder_to_make: folder)
}

fn play(edit app: App, edit file: GameFile) -> ui.Ending {
  options = ui.Options { redraw_on: autosave.status_changed }
  palette = ScreenIo.palette()
  with Autosave = autosave.Inbox.new(), ScreenIo = autosave.SaveBeforeSuspending {} {
    tasks.cancel_when_with(
      edit file,
      () => ui.run(edit app, options, (edit draft, edit provider) => with ui.View = edit provider {
        // The view runs again after any change that it makes, so each is offered before it's shown.
        Autosave.offer(draft)
        view.show(edit draft, Autosave.status(), palette)
      }),
      autosave.run,
    )
  }
}

// Asks whether to give up the forest that's kept in this year.
fn ask_to_give_up(year: Size) -> (ui.Ending, Bool) {
  var is_yes = false
  options = ui.Options { leaves_type_ahead: true }
  ending = ui.run(
    edit is_yes,
    options,
    (edit answer, edit provider) => with ui.View = edit provider {
      view.give_up_dialog(edit answer, year)
    },
  )

  (ending, is_yes)
}

type Outcome = untouched | refused(Trouble) | saved | unsaved(Trouble)

// `replaced_year` is that of a kept game whose place this one would take.
fn hold_sitting(
  edit app: App,
  edit file: GameFile,
  has_file: Bool,
  replaced_year: Size?,
) -> (ui.Ending, Outcome) {
  // Nothing is saved over a kept game without a yes.
  claim before GameFile.save(_, _) { replaced_year is none or ask_to_give_up returned (_, true) }

  if replaced_year is some(year) and ask_to_give_up(year) is (ending, false) {
    return (ending, :untouched)
  }

  // Only a file can be locked, so a first game makes its own before anything is drawn. If the disk
  // won't have it, play goes on.
  if not has_file and autosave.save(edit file, app.snapshot().encode()) is some(trouble) {
    if trouble is not :disk(_) { return (:quit, :refused(trouble)) }
  }

  ending = play(edit app, edit file)
  trouble = autosave.save(edit file, app.snapshot().encode()) else return (ending, :saved)
  (ending, :unsaved(trouble))
}

// Takes over the terminal for a sitting, puts it back, and returns the exit code. The last save
// comes before that, while a signal can't cut it short.
fn run_on_screen(edit app: App, edit file: GameFile, has_file: Bool, replaced_year: Size?) -> u8 {
  ((ending, outcome), received) = terminal.full_screen(time_to_stop, screen => {
    with ScreenIo = screen.io() { hold_sitting(edit app, edit file, has_file, replaced_year) }
  })

  // If a signal stopped the program, it exits by that signal once main has returned.
  if received is some(signal) { Signals.exit_with_signal(signal) }

  if outcome is :refused(trouble) { return refuse(file, trouble.reason()) }
  name = file.path.display()
  if outcome is :unsaved(trouble) {
    complain("the forest isn't saved in {name}: {trouble.reason()}")
  }

  if ending is :interrupted { return 130 }  // as a shell reports Ctrl-C
  if outcome is :saved {
    Console.print("Saved the year {app.mountain.year} in {name}.")
  }

  if outcome is :unsaved(_) { 1 } else { 0 }
}

fn complain(message: Str) { Log.line("treeline: {system.unquoted_line(message)}") }

fn refuse(file: GameFile, reason: Str) -> u8 {
  complain("{file.path.display()}: {reason}")
  1
}

fn main() -> u8 {
  options = cli.read<Options>("treeline") catch e { return cli.report(e) }
  var file = file_for(options) catch e { return io.report(1, "treeline: {e}") }
  kept = file.open() catch trouble { return refuse(file, trouble.reason()) }
  has_file = kept is not none
  replaced_year = if options.new { kept?.mountain.year } else { none }
  var app = match take kept {
    some(snapshot) if not options.new => App.resume(snapshot)
    else => App.new(options.seed else Random.below(1_000_000))
  }

  if options.seed is some(seed) and seed != app.mountain.seed {
    return refuse(file, "the kept game has seed {app.mountain.seed}")
  }

  run_on_screen(edit app, edit file, has_file, replaced_year) catch e {
    io.report(1, "treeline: can't use the terminal: {e}")
  }
}
