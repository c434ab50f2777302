// Reads the type table, which has a row for each type and a column for each trait. README.md
// describes its format.
import unicode { name_key }
import ./mistake { Mistake }
import ./sheet { Draft, Row, Sheet }
import ./typology { Choice, PotType, Question, Typology }

type RowKind = question | needs | pot_type

pub fn read(text: Str) -> Typology {
  // This comes before any check, so that none can tell a placeholder from an empty cell. In a
  // type's own row, "none" or a dash is a value like any other.
  var draft = Draft.read(text)
  for edit row in draft.rows {
    if kind_of(row) is not :pot_type { empty_placeholders(edit row) }
  }

  var source = draft.into_sheet()
  source.drop_empty_columns()
  var questions = read_header(source), types = List<PotType>(), seen = Set<Text>()
  for row in source.rows {
    (name, cells) = (row.cells[0], row.cells[1..])
    key = name_key(name)
    if key.is_empty() { fail row.mistake("the type has no name") }
    if not seen.add(key) { fail row.mistake("{name} is in the table twice") }

    match kind_of(row) {
      :question => for column, cell in cells {
        if not cell.is_empty() { questions[column].prompt = cell }
      }
      :needs => for column, cell in cells {
        if not cell.is_empty() { questions[column].needs = name_key(cell) }
      }
      :pot_type if key.starts_with("(") and key.ends_with(")") => {
        fail row.mistake("{name} should be (question) or (needs)")
      }
      :pot_type => types.push(read_type(row, edit questions))
    }
  }

  if types.is_empty() { fail Mistake { message: "it has no types" } }
  Typology { questions, types }
}

// A row is named by its first cell that isn't blank, since empty columns may come before that.
fn kind_of(row: Row) -> RowKind {
  name = row.cells.first_where(cell => not name_key(cell).is_empty()) else return :pot_type
  match name_key(name) {
    "(question)" => :question
    "(needs)" => :needs
    else => :pot_type
  }
}

fn empty_placeholders(edit row: Row) {
  for edit cell in row.cells {
    if is_placeholder(cell) { cell = "" }
  }
}

// True for what people type in a cell that doesn't apply, such as a dash.
fn is_placeholder(cell: Str) -> Bool {
  name_key(cell) is "none" | "n/a"
    or not cell.chars.any(char => unicode.is_letter(char) or unicode.is_digit(char))
}

fn read_header(source: Sheet) -> List<Question> {
  header = source.header
  if header.cells.size < 2 {
    fail header.mistake("it has no traits, which should follow commas, semicolons or tabs")
  }

  var questions = List<Question>(), seen = Set<Text>()
  for column in 1..header.cells.size {
    title = header.cells[column]
    key = name_key(title)
    if key.is_empty() {
      fail header.mistake("column {source.column_numbers[column]} has no name")
    }

    if not seen.add(key) { fail header.mistake("there are two columns called {title}") }

    // This lets a table that has no (needs) row skip its rim questions too.
    is_about_rim = unicode.split_where(key, ends_word).has("rim")
    questions.push(Question {
      topic: :feature(key),
      title,
      prompt: "{title}?",
      choices: [],
      needs: if is_about_rim { "rim" } else { none },
    })
  }

  questions
}

// An accent may be a character of its own, so not everything that isn't a letter does.
fn ends_word(char: Char) -> Bool {
  char.is_space() or char.is_digit() or unicode.is_punctuation_or_symbol(char)
}

// Also adds each value that's new to its question's choices.
fn read_type(row: Row, edit questions: List<Question>) -> PotType {
  var values = Map<Text, List<Text>>()
  for column, cell in row.cells[1..] {
    if cell.is_empty() or cell == "?" { continue }
    edit question = questions[column]
    :feature(feature) = question.topic else panic("every column is a feature")
    for label in cell.split('|') {
      key = name_key(label)
      if key.is_empty() or key == "?" {
        fail row.mistake("{question.title} has a | without a value on each side")
      }

      values.get_or_insert(feature, []).push_unique(key)
      if not question.choices.any(choice => choice.key == key) {
        question.choices.push(Choice { key, label: unicode.trim(label) })
      }
    }
  }

  PotType { name: row.cells[0], values }
}
