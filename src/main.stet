// potsherd FOLDER
//
// Identifies pottery fragments from the type table in FOLDER, and keeps the results there.
import cli
import io
import screen_io { ScreenIo }
import terminal
import extra/term_ui as ui
import ./app { App }
import ./folder
import ./sheet { Mistake }
import ./view

// Identifies pottery fragments. FOLDER holds the type table, types.csv, and the results.
data Options { folder: cli.File }

Options is cli.Cli { folder as "FOLDER" }

// How long the program has to finish after a signal such as SIGTERM.
const time_to_stop = 5s

// Each change is saved before it's drawn. If that fails, it's undone, so that the screen never
// shows work that could be lost.
fn show_and_save(edit app: App, path: Path) {
  before = copy app
  view.show(edit app)
  if app.version == before.version { return }
  folder.save(path, app.site.value) catch e {
    app = before
    app.warn("That wasn't done, because it couldn't be saved: {e.message}")
  }
}

fn identify(path: Path) -> u8 {
  _lock = folder.lock(path)
  var app = App.new(folder.load(path))

  // This keeps any requeuing that loading did, and finds a folder that can't be written to.
  folder.save(path, app.site.value)

  // The mouse is left to the terminal, for copying text.
  options = ui.Options { uses_mouse: false, uses_alt: false }
  (ending, received) = terminal.full_screen(time_to_stop, screen => with ScreenIo = screen.io() {
    ui.run(edit app, options, (edit draft, edit provider) => with ui.View = edit provider {
      show_and_save(edit draft, path)
    })
  }) catch e {
    fail Mistake { message: "can't use the terminal: {e}" }
  }

  // If a signal stopped the program, it exits by that signal once main has returned.
  if received is some(signal) { Signals.exit_with_signal(signal) }
  match ending {
    :quit => 0
    :interrupted => 130  // as a shell reports Ctrl-C
  }
}

fn main() -> u8 {
  options = cli.read<Options>("potsherd") catch e { return cli.report(e) }
  identify(options.folder.path()) catch e { io.report(1, "potsherd: {e}") }
}
