// What the screen shows, and what each key does.
import extra/term_ui as ui
import extra/tui { Run, Style }
import ./app { App }
import ./dialogs
import ./key_screen
import ./list_screens
import ./mistake { Mistake }
import ./typology { Typology }

const alarm = Style { color: :red, bold: true }

// This runs again after every key, so change the state only inside a handler.
pub fn show(edit app: App, read_types: fn() -> Typology fails Mistake) {
  // Main relies on the version to know when to save.
  claim app.version > old app.version
    or (app.version == old app.version and identical(app.dig, old app.dig))
  claim app.saves == old app.saves

  // A notice lasts until the next key.
  ui.intercept_keys(_ => {
    app.notice = none
    false
  })

  title_bar(app)
  match copy app.screen {
    :key => key_screen.show(edit app)
    :fragments => list_screens.fragments(edit app)
    :totals(layers) => list_screens.totals(layers.value)
  }

  messages(app)

  // While she's identifying, each of these two rows can take all of 80 columns.
  ui.key_help()
  ui.row(gap: 2, () => {
    if menu_item('i', "identify", app.screen is :key) { app.show_key() }
    if menu_item('f', "fragments", app.screen is :fragments) { app.show_fragments() }
    if menu_item('t', "totals", app.screen is :totals(_)) { app.show_totals() }
    if menu_item('n', "new") { app.start_adding() }
    if menu_item('r', "reload types") { reload_types(edit app, read_types) }
    if menu_item('q', "quit") { ui.quit() }
    if app.screen is :key and app.in_hand is not none {
      ui.label("tab next list", style: Style { dim: true })
    }
  })

  dialogs.show(edit app)
}

fn reload_types(edit app: App, read_types: fn() -> Typology fails Mistake) {
  typology = read_types() catch e { return app.warn("The table wasn't reloaded: {e.message}") }
  app.revise(typology)
}

// Draws a key that works on every screen, and returns true when it's pressed.
fn menu_item(key: Char, title: Str, is_current: Bool = false) -> Bool {
  ui.styled_text(
    [
      Run { text: "{key} ", style: Style { bold: true } },
      Run { text: title, style: Style { dim: not is_current, underline: is_current } },
    ],
    wraps: false,
  )
  ui.is_pressed(:char(key))
}

fn title_bar(app: App) {
  waiting = app.queued_count()
  ui.row(padding: (1, 0), style: Style { reverse: true }, () => {
    ui.label("Key Out the Potsherd", style: Style { bold: true })
    ui.spacer()
    ui.label("{waiting} waiting, {app.dig.fragments.size - waiting} recorded")
  })
}

fn messages(app: App) {
  if app.saves.warning() is some(warning) {
    if app.notice is none { return ui.text(warning, style: alarm) }

    // It's cut to one row, to leave room for the notice.
    ui.label(warning, style: alarm)
  }

  match app.notice {
    some(:info(message)) => ui.text(message, style: Style { color: :green })
    some(:warning(message)) => ui.text(message, style: alarm)
    none => ui.label("")
  }
}
