// treeline [--seed N] [--game FILE]
//
// A game in which you coax a forest up a windy mountain.
import cli
import io
import screen_io { ScreenIo }
import settings
import system
import tasks
import terminal
import extra/term_ui as ui
import ./app { App }
import ./autosave { Autosave }
import ./game_file { GameFile, Trouble }
import ./view

// Coax a forest up a windy mountain. The game is saved as you play, and continues when you return.
data Options {
  seed: Int?,       // choose the mountain and its weather, which are otherwise random
  game: cli.File?,  // keep the game in FILE, and not in ~/.local/state/treeline
}

Options is cli.Cli { seed as "--seed N", game as "--game FILE" }

// How long the program has to finish after a signal such as SIGTERM.
const time_to_stop = 5s

fn file_for(options: Options) -> GameFile {
  if options.game is some(given) { return GameFile.new(given.path()) }
  folder = settings.path("XDG_STATE_HOME/treeline")
    else settings.path("HOME/.local/state/treeline")
    else fail settings.invalid("HOME", "it isn't set, so name the game's file with --game")
  name: Text = if options.seed is some(seed) { "seed-{seed}" } else { "game" }
  GameFile.new("{folder}/{name}", folder_to_make: folder)
}

fn play(edit app: App, edit file: GameFile) -> ui.Ending {
  options = ui.Options { redraw_on: autosave.status_changed }
  with Autosave = autosave.Inbox.new() {
    tasks.cancel_when_with(
      edit file,
      () => ui.run(edit app, options, (edit draft, edit provider) => with ui.View = edit provider {
        // The view runs again after any change that it makes, so each is offered before it's shown.
        Autosave.offer(draft)
        view.show(edit draft, Autosave.status())
      }),
      autosave.run,
    )
  }
}

// Takes over the terminal, runs the view until it ends, and then puts the terminal back. The last
// save comes before that, while a second signal can't cut it short.
fn run_on_screen(edit app: App, edit file: GameFile) -> u8 {
  var unsaved: Trouble? = none
  (ending, received) = terminal.full_screen(time_to_stop, screen => with ScreenIo = screen.io() {
    ending = play(edit app, edit file)
    unsaved = autosave.save(edit file, app.snapshot().encode())
    ending
  })

  // If a signal stopped the program, it exits by that signal once main has returned.
  if received is some(signal) { Signals.exit_with_signal(signal) }

  interrupted: u8 = 130  // as a shell reports Ctrl-C
  if unsaved is some(trouble) {
    code = if ending is :quit { 1 } else { interrupted }
    return report(code, "the forest isn't saved in {file.path.display()}: {trouble.reason()}")
  }

  if ending is :interrupted { return interrupted }
  Console.print("Saved the year {app.mountain.year} in {file.path.display()}.")
  0
}

fn report(code: u8, message: Str) -> u8 {
  io.report(code, "treeline: {system.unquoted_line(message)}")
}

fn refuse(file: GameFile, reason: Str) -> u8 { report(1, "{file.path.display()}: {reason}") }

fn main() -> u8 {
  options = cli.read<Options>("treeline") catch e { return cli.report(e) }
  var file = file_for(options) catch e { return io.report(1, "treeline: {e}") }
  kept = file.open() catch trouble { return refuse(file, trouble.reason()) }
  if kept?.mountain.seed is some(seed) and options.seed is some(wanted) and wanted != seed {
    return refuse(file, "the kept game has seed {seed}")
  }

  is_new = kept is none
  var app = match take kept {
    some(snapshot) => App.resume(snapshot)
    none => App.new(options.seed else Random.below(1_000_000))
  }

  // Only a file can be locked, so a new game makes its own before anything is drawn. If the disk
  // won't have it, play goes on.
  if is_new and Terminal.is_terminal(:output) {
    file.save(app.snapshot().encode()) catch trouble {
      if trouble is not :disk(_) { return refuse(file, trouble.reason()) }
    }
  }

  run_on_screen(edit app, edit file) catch e {
    io.report(1, "treeline: can't use the terminal: {e}")
  }
}
