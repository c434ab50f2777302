// The dialogs in which a fragment is entered, corrected, split, joined or removed.
import extra/term_ui as ui
import ./app { App }
import ./wording

pub fn show(edit app: App) {
  match copy app.dialog {
    some(:adding(_)) => tag_dialog(edit app, "New fragment")
    some(:correcting(_, _)) => tag_dialog(edit app, "Correct the tag")
    some(:splitting(_, _)) => split_dialog(edit app)
    some(:joining(_, _)) => join_dialog(edit app)
    some(:removing) => removal_dialog(edit app)
    none => {}
  }
}

fn tag_dialog(edit app: App, title: Str) {
  ui.dialog("tag", title, () => {
    some(:adding(form) | :correcting(_, form)) = edit app.dialog else return
    ui.autofocus(if form.starts_at_grams { "Grams" } else { "Label" })
    if field("Label", edit form.label) { ui.focus("Layer") }
    if field("Layer", edit form.layer) { ui.focus("Grams") }
    is_entered_at_grams = field("Grams", edit form.grams)
    is_entered_at_count = field("Count", edit form.count)
    if is_entered_at_grams or is_entered_at_count {
      app.submit_form()
      if app.dialog is some(:adding(open) | :correcting(_, open)) {
        if open.label == "" { ui.focus("Label") } else if open.grams == "" { ui.focus("Grams") }
      }
    }

    form_footer(edit app)
  })
}

fn split_dialog(edit app: App) {
  ui.dialog("split", "What are you taking out?", () => {
    some(:splitting(_, form)) = edit app.dialog else return
    ui.autofocus("Count")
    if field("Label", edit form.label) { ui.focus("Count") }
    if field("Count", edit form.count) { ui.focus("Grams") }
    if field("Grams", edit form.grams) { app.submit_form() }
    form_footer(edit app)
  })
}

fn join_dialog(edit app: App) {
  ui.dialog("join", "Which bag does this go into?", () => {
    some(:joining(_, form)) = edit app.dialog else return
    if field("Label", edit form.label) { app.submit_form() }
    form_footer(edit app, "enter accept  esc close")
  })
}

fn form_footer(edit app: App, hints: Str = "enter accept  tab next field  esc close") {
  if ui.is_pressed(:escape) { app.dialog = none }
  ui.label("")
  ui.label(hints, style: ui.theme().muted)
}

// Returns true when Enter is pressed in the field.
fn field(name: Str, edit value: Text) -> Bool {
  var is_entered = false
  ui.row(gap: 2, () => {
    ui.label(name)
    is_entered = ui.text_input(name, edit value)
  })

  is_entered
}

fn removal_dialog(edit app: App) {
  ui.dialog("remove", "Remove this fragment and its answers?", () => {
    ui.text(wording.tag(app.dig.fragments[app.selected_fragment].tag))
    ui.label("")
    ui.key_help()
    if ui.is_pressed(:char('y'), help: "remove") { app.remove_selected() }
    if ui.is_pressed(:char('n'), help: "keep") or ui.is_pressed(:escape) { app.dialog = none }
  })
}
