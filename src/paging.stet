// Splits a question's choices into pages that fit a screen of 80 by 24. A larger screen has the
// same pages, so that the keys stay the same.
import extra/tui { Run }
import ./typology { Choice, Question }

// Each choice is answered by a digit from 1 to 9.
const choices_per_page = 9

// The room that key_screen leaves for a question and its choices, beside their keys.
const prompt_columns = 36
const choice_columns = 33
const rows_per_page = 11

pub fn rows_for(text: Str, columns: Size) -> Size { tui.wrap([Run { text }], columns).size }

pub fn pages(question: Question) -> List<List<Choice>> {
  // Every choice is on one page, in the table's order, and has a key there.
  claim result.flat_map(page => page) == question.choices
  claim result.size > 0 and every page in result { page.size <= choices_per_page }

  room = rows_per_page - rows_for(question.prompt, prompt_columns)
  var full = List<List<Choice>>(), last = List<Choice>(), used = 0
  for choice in question.choices {
    rows = rows_for(choice.label, choice_columns)
    if last.size == choices_per_page or (last.size > 0 and used + rows > room) {
      full.push(replace(edit last, []))
      used = 0
    }

    last.push(choice)
    used += rows
  }

  full + [last]
}
