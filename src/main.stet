// potsherd FOLDER [--add TRAY] [--totals]
//
// Identifies pottery fragments from the type table in FOLDER, and keeps the results there.
import cli
import io
import screen_io { ScreenIo }
import terminal
import extra/term_ui as ui
import ./app { App }
import ./folder
import ./mistake { Mistake }
import ./totals
import ./tray
import ./view

// Identifies pottery fragments. FOLDER holds the type table, types.csv, and the results.
data Options {
  folder: cli.File,
  add: cli.File?,  // queue the bags in a CSV file of label, layer, grams and an optional count
  totals: Bool,    // print the counts and weights for each layer, as CSV
} where add is none or not totals, "choose --add or --totals"

Options is cli.Cli { folder as "FOLDER", add as "--add TRAY" }

// How long the program has to finish after a signal such as SIGTERM.
const time_to_stop = 5s

// Keys are only handled where their changes are saved, and only a run that has the lock saves.
claim never uses view.show except [show_and_save]
claim never uses files except [files.read, folder.lock, folder.save]
claim before folder.save(_, _) { folder.lock returned _ }

// Each change is saved before it's drawn. If that fails, it's undone, so that the screen never
// shows work that could be lost.
fn show_and_save(edit app: App, path: Path) {
  claim identical(app.dig, old app.dig)
    or (last folder.save(_, saved) returned _ and identical(saved, app.dig.value))

  // **A failed save is never forgotten.** The warning starts just when a save fails, and ends just
  // when a later change is saved.
  claim (app.saves is :all_saved) == (old app.saves is :all_saved and not (folder.save failed _))
  claim (app.saves is :failing(_))
    == (folder.save failed _
      or (old app.saves is :failing(_) and app.dig.value == (old app.dig).value))

  before = copy app
  view.show(edit app, () => folder.read_types(path))
  if app.version == before.version { return }
  folder.save(path, app.dig.value) catch e {
    app = before
    return app.note_failed_save(e)
  }

  app.note_save(before.dig.value)
}

fn report_failed_save(app: App) {
  if app.saves.report() is some(report) { Log.line("potsherd: {report}") }
}

fn identify(path: Path) -> u8 {
  _lock = folder.lock(path)
  var app = App.new(folder.load(path))

  // This keeps any requeuing that loading did, and finds a folder that can't be written to.
  folder.save(path, app.dig.value)

  // The mouse is left to the terminal, for copying text.
  options = ui.Options { uses_mouse: false, uses_alt: false }
  (ending, received) = terminal.full_screen(time_to_stop, screen => with ScreenIo = screen.io() {
    ui.run(edit app, options, (edit draft, edit provider) => with ui.View = edit provider {
      show_and_save(edit draft, path)
    })
  }) catch e {
    report_failed_save(app)
    fail Mistake { message: "can't use the terminal: {e}" }
  }

  report_failed_save(app)

  // If a signal stopped the program, it exits by that signal once main has returned.
  if received is some(signal) { Signals.exit_with_signal(signal) }
  match ending {
    :quit => if app.saves is :all_saved { 0 } else { 1 }
    :interrupted => 130  // as a shell reports Ctrl-C
  }
}

fn add_tray(path: Path, tray_path: Path) {
  // Nothing is reported as queued until it has been saved.
  claim before io.write_stdout(_) { folder.save returned _ }
  claim Console.print never called

  text = io.read_text(tray_path) catch e { fail folder.file_mistake(e) }
  tags = tray.read(text) catch e { fail e.within("{tray_path.display()}") }

  _lock = folder.lock(path)
  var dig = folder.load(path)
  added = tray.new_tags(tags, dig.fragments)
  dig.add(added)
  folder.save(path, dig)

  var report = "Queued {added.size.with_noun("fragment", "fragments")}.\n"
  if added.size < tags.size {
    report.add("Left out {(tags.size - added.size).with_commas()} that the dig already has.\n")
  }

  io.write_stdout(report) catch e {
    fail Mistake { message: "the tray was queued, but that wasn't printed: {e}" }
  }
}

// This takes no lock and saves nothing, so it can run while the dig is open.
fn print_totals(path: Path) {
  claim never uses files except [files.read]

  report = totals.to_csv(totals.by_layer(folder.load(path).fragments))
  io.write_stdout(report) catch e { fail Mistake { message: "the totals weren't printed: {e}" } }
}

fn run(options: Options) -> u8 {
  path = options.folder.path()
  if options.add is some(file) {
    add_tray(path, file.path())
  } else if options.totals {
    print_totals(path)
  } else {
    return identify(path)
  }

  0
}

fn main() -> u8 {
  options = cli.read<Options>("potsherd", reject_repeats: true) catch e { return cli.report(e) }
  run(options) catch e { io.report(1, "potsherd: {e}") }
}
