// What the screen shows, and what each key does.
import extra/term_ui as ui
import extra/tui { Run, Style }
import ./app { App }
import ./key_screen

// This runs again after every key, so change the state only inside a handler.
pub fn show(edit app: App) {
  // A notice lasts until the next key.
  ui.intercept_keys(_ => {
    app.notice = none
    false
  })

  title_bar(app)
  key_screen.show(edit app)
  if ui.is_pressed(:char('q'), help: "quit") { ui.quit() }
  notice_line(app)
  ui.key_help()
}

fn title_bar(app: App) {
  waiting = app.site.fragments.count(find => find.is_queued())
  ui.row(padding: (1, 0), style: Style { reverse: true }, () => {
    ui.label("Key Out the Potsherd", style: Style { bold: true })
    ui.spacer()
    ui.label("{waiting} waiting, {app.site.fragments.size - waiting} recorded")
  })
}

fn notice_line(app: App) {
  match app.notice {
    some(:info(message)) => ui.text(message, style: Style { color: :green })
    some(:warning(message)) => ui.text(message, style: Style { color: :red, bold: true })
    none => ui.label("")
  }
}
