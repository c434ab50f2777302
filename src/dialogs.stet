// The dialogs in which a fragment is entered, corrected, split, joined or removed.
import extra/term_ui as ui
import ./app { App }
import ./form { Field }
import ./wording

pub fn show(edit app: App) {
  match copy app.dialog {
    some(:adding(_)) => tag_dialog(edit app, "New fragment")
    some(:correcting(_, _)) => tag_dialog(edit app, "Correct the tag")
    some(:splitting(_, _)) => split_dialog(edit app)
    some(:joining(_, _)) => join_dialog(edit app)
    some(:removing) => removal_dialog(edit app)
    none => {}
  }
}

fn tag_dialog(edit app: App, title: Str) {
  ui.dialog("tag", title, () => {
    some(:adding(form) | :correcting(_, form)) = edit app.dialog else return
    ui.autofocus(form.first_field.title)
    if input(:label, edit form.label) { focus(:layer) }
    if input(:layer, edit form.layer) { focus(:grams) }
    is_entered_at_grams = input(:grams, edit form.grams)
    is_entered_at_count = input(:count, edit form.count)
    if is_entered_at_grams or is_entered_at_count { submit_tag(edit app) }
    form_footer(edit app)
  })
}

fn submit_tag(edit app: App) {
  is_accepted = app.submit_form()
  some(:adding(form) | :correcting(_, form)) = app.dialog else return
  if is_accepted {
    // This is the next fragment's form. The dialog has stayed open, so autofocus won't act again.
    focus(form.first_field)
  } else if form.field_to_fill() is some(field) {
    focus(field)
  }
}

fn split_dialog(edit app: App) {
  ui.dialog("split", "What are you taking out?", () => {
    some(:splitting(_, form)) = edit app.dialog else return
    ui.autofocus(Field.count.title)
    if input(:label, edit form.label) { focus(:count) }
    if input(:count, edit form.count) { focus(:grams) }
    if input(:grams, edit form.grams) { app.submit_form() }
    form_footer(edit app)
  })
}

fn join_dialog(edit app: App) {
  ui.dialog("join", "Which bag does this go into?", () => {
    some(:joining(_, form)) = edit app.dialog else return
    if input(:label, edit form.label) { app.submit_form() }
    form_footer(edit app, "enter accept  esc close")
  })
}

fn form_footer(edit app: App, hints: Str = "enter accept  tab next field  esc close") {
  if ui.is_pressed(:escape) { app.dialog = none }
  ui.label("")
  ui.label(hints, style: ui.theme().muted)
}

// Returns true when Enter is pressed in the field.
fn input(field: Field, edit value: Text) -> Bool {
  var is_entered = false
  ui.row(gap: 2, () => {
    ui.label(field.title)
    is_entered = ui.text_input(field.title, edit value)
  })

  is_entered
}

fn focus(field: Field) { ui.focus(field.title) }

fn removal_dialog(edit app: App) {
  ui.dialog("remove", "Remove this fragment and its answers?", () => {
    ui.text(wording.tag(app.dig.fragments[app.selected_fragment].tag))
    ui.label("")
    ui.key_help()
    if ui.is_pressed(:char('y'), help: "remove") { app.remove_selected() }
    if ui.is_pressed(:char('n'), help: "keep") or ui.is_pressed(:escape) { app.dialog = none }
  })
}
