// The screen on which a fragment is identified: the question, her answers, the matches and the
// types that are one answer away.
import extra/term_ui as ui
import extra/tui { Run, Style }
import ./app { App, Prompt }
import ./asking
import ./fragment { Fragment }
import ./matching { Observation }
import ./paging
import ./typology { PotType, Question, Typology }
import ./wording

const bold = Style { bold: true }
const accent = Style { color: :cyan, bold: true }
const muted = Style { dim: true }

// A type is picked by a digit from 1 to 9.
const max_picks = 9

pub fn show(edit app: App) {
  fragment = copy app.fragment() else {
    ui.panel(
      "Queue",
      height: :fill,
      padding: (1, 1),
      () => ui.text("The queue is empty. Press n to add fragments, or t to see the totals."),
    )
    return
  }

  // Renaming the lists would restart them too, but would lose the focus.
  if ui.has_changed("list restarts", "{app.list_restarts}") {
    ui.scroll_to("matches", 0)
    ui.scroll_to("near misses", 0)
  }

  matches = matching.matches(app.dig.typology.types, fragment.observations)
  near_misses = matching.near_misses(app.dig.typology.types, fragment.observations)
  picks = near_misses.first_items(if app.can_pick() { max_picks } else { 0 })
  ui.row(padding: (2, 0), () => ui.label(wording.tag(fragment.tag), style: accent))
  ui.row(height: :fill, () => {
    ui.column(width: :fill, () => {
      // At 80 by 24, a full page of choices leaves no room for a border.
      ui.column(padding: (2, 0), () => {
        if fragment.status is :requeued(_) {
          ui.label(wording.status(fragment.status), style: Style { color: :yellow })
        }

        if app.prompt is some(prompt) {
          question(edit app, prompt)
        } else {
          conclusion(fragment, matches)
          if not picks.is_empty() { ui.text("Press a type's number to pick it.") }
        }
      })

      answer_list(edit app)
    })

    ui.column(width: :fill, () => {
      match_list(matches)
      near_miss_list(near_misses, picks.size, fragment.observations, app.dig.typology)
    })
  })

  shortcuts(edit app, fragment, picks)
}

fn digit_for(at: Size) -> Char { Char(u8('1' + at)) }

fn shortcuts(edit app: App, fragment: Fragment, picks: [PotType]) {
  for at, pot in picks {
    // allow(slow-guard): it reads the table once for each pick, and not for each pass.
    if ui.is_pressed(:char(digit_for(at))) { app.pick(pot) }
  }

  has_answers = not fragment.observations.is_empty()
  if app.can_record() and ui.is_pressed(:enter, help: "record") { app.record() }
  if app.prompt is none and ui.is_pressed(:char('c'), help: "check") { app.check() }
  is_optional = app.prompt is some(prompt) and prompt.reason is not :needed
  if is_optional and ui.is_pressed(:escape, help: "never mind") { app.ask_next() }
  if has_answers and ui.is_pressed(:char('a'), help: "ask again") { app.look_again() }
  if has_answers and ui.is_pressed(:backspace, help: "take back") { app.take_back() }
  if ui.is_pressed(:char('s'), help: "skip") { app.skip() }

  // A single sherd has no hint, but the key still says why it can't be split.
  split_help = if fragment.tag.count > 1 { "split" } else { "" }
  if ui.is_pressed(:char('x'), help: split_help) { app.start_splitting() }
  if ui.is_pressed(:char('j'), help: "join") { app.start_joining() }
}

fn question(edit app: App, prompt: Prompt) {
  ui.text(prompt.question.prompt, style: bold)
  pages = paging.pages(prompt.question)
  for at, choice in pages[prompt.page] {
    if option(digit_for(at), choice.label) { app.answer(:saw(choice.key)) }
  }

  if pages.size > 1 and option('m', "more choices…") { app.turn_page() }

  if prompt.question.topic is :feature(_) and option('0', "none of these") {
    // That answer rules out every page, so she has to have seen them all.
    if prompt.is_on_last_page() {
      app.answer(asking.none_of_these(prompt.question))
    } else {
      app.turn_page()
    }
  }

  if option('?', "can't tell") or ui.is_pressed(:char(' ')) { app.answer(:cant_tell) }
}

// Draws one way to answer, and returns true when its key is pressed.
fn option(key: Char, label: Str) -> Bool {
  ui.row(gap: 2, () => {
    ui.label("{key}", style: accent)
    ui.text(label, width: :fill)
  })

  ui.is_pressed(:char(key))
}

fn conclusion(fragment: Fragment, matches: [PotType]) {
  match matches {
    [] => ui.text("No type fits every answer.", style: Style { color: :red, bold: true })
    [only] => ui.text(only.name, style: Style { color: :green, bold: true })
    else =>
      ui.text("Ambiguous: {matches.size} types fit.", style: Style { color: :yellow, bold: true })
  }

  ui.text(
    if fragment.is_queued() { "Press Enter to record that." } else { "That's how it's recorded." }
  )
}

// The list keeps the selection within its size, so it has to have her answers as they are now,
// including one that `question` took earlier in this pass.
fn answer_list(edit app: App) {
  observations = copy (app.fragment() else panic("a fragment is in hand")).observations
  ui.panel("Your answers", height: :fill, padding: (1, 0), () => {
    app.selected_answer = ui.list("answers", observations.size, app.selected_answer, at => {
      ui.text(wording.observation(observations[at], app.dig.typology))
    })
  })
}

fn match_list(matches: [PotType]) {
  ui.panel("Matches ({matches.size})", height: :fill, padding: (1, 0), () => {
    ui.scroll_list("matches", matches.size, at => ui.text(matches[at].name))
  })
}

fn near_miss_list(
  near_misses: [PotType],
  numbered: Size,
  observations: [Observation],
  typology: Typology,
) {
  // The share rounds down, so an odd row goes to the matches.
  ui.panel("One answer away ({near_misses.size})", height: :percent(50), padding: (1, 0), () => {
    ui.scroll_list("near misses", near_misses.size, at => {
      pot = near_misses[at]
      ui.styled_text([
        Run { text: if at < numbered { "{digit_for(at)} " } else { "" }, style: accent },
        Run { text: "{pot.name} " },
        Run { text: wording.condition(pot, observations, typology), style: muted },
      ])
    })
  })
}
