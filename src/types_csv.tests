test "a table gives a question for each column, and a type for each row" {
  typology = read("""
    Type,Colour,Lip
    (question),What colour is it?,
    (needs),,Rim
    Samian, Red ,bead|Plain
    Greyware,grey|RED,?
    """)
  expect typology.questions == [
    Question {
      topic: :feature("colour"),
      title: "Colour",
      prompt: "What colour is it?",
      choices: [Choice { key: "red", label: "Red" }, Choice { key: "grey", label: "grey" }],
    },
    Question {
      topic: :feature("lip"),
      title: "Lip",
      prompt: "Lip?",
      choices: [Choice { key: "bead", label: "bead" }, Choice { key: "plain", label: "Plain" }],
      needs: "rim",
    },
  ]
  expect typology.types.map(pot => pot.name) == ["Samian", "Greyware"]
  expect typology.types[0].values.values() == [["red"], ["bead", "plain"]]
  expect typology.types[1].values.values() == [["grey", "red"]]
}

test "a column with the word rim in its name needs a rim" {
  typology = read("Type,Rim form,rim_size,Trim,Inte\u{301}rim,İrim\nA,a,b,c,d,e")
  expect typology.questions.map(question => question.needs else "") == ["rim", "rim", "", "", ""]
}

fn quoted(cell: Str) -> Text { "\"{cell.replace("\"", "\"\"")}\"" }

fn part_needed_by(title: Str) -> Text? { read("Type,{quoted(title)}\nA,x").questions[0].needs }

test "any space, sign or digit sets off the word rim, and no letter does" (drawn: Char) {
  for char in "{drawn}?,.%[\"\n\u{a0}–2sé".chars {
    for title in ["Rim{char}form", "Everted{char}rim"] {
      if char.is_space() or char.is_digit() or unicode.is_punctuation_or_symbol(char) {
        expect part_needed_by(title) == "rim"
      } else if unicode.is_letter(char) {
        expect part_needed_by(title) is none
      }
    }
  }
}

// The row has the cell under a plain column, and under one that's named after the rim.
fn read_with(row: Str, cell: Str) -> Typology {
  read("Type,Colour,Rim form\n{row},{quoted(cell)},{quoted(cell)}\nA,red,bead\nB,grey,plain")
}

// Leaves out the letters and the digits.
fn signs_in(chars: [Char]) -> Text {
  chars
    .filter(char => unicode.category(char).label is not "Lu" | "Ll" | "Lt" | "Lm" | "Lo" | "Nd")
    .map(char => "{char}")
    .join("")
}

test "a (needs) or (question) cell with no letter or digit is a placeholder" (drawn: List<Char>) {
  row = each("(needs)", "(question)")
  for cell in [
    signs_in(drawn)[..],
    "—",
    "…",
    "- -",
    "\"",
    ";,;",
    "|",
    "✗",
    "\u{200b}",
    "\n",
    ",\n-",
  ] {
    expect read_with(row, cell) == read_with(row, "")
  }
}

test "a (needs) or (question) cell that says none or n/a is a placeholder, in any capitals" {
  (row, word) = (each("(needs)", "(question)"), each("none", "n/a"))
  var cell = ""
  for char in word.chars { cell.push_char(each(char, unicode.upper_char(char))) }
  expect read_with(row, " {cell} ") == read_with(row, "")
}

test "no other (needs) or (question) cell is a placeholder" (drawn: List<Char>) {
  cells: List<Text> = ["na", "n.a.", "none?", "(none)", "none left", "n / a"]
  signs = signs_in(drawn)
  for cell in cells + ["x", "0", "é", "底", "٣"].map(core => "-{signs}{core}{signs}-") {
    expect read_with("(question)", cell).questions.map(asked => asked.prompt) == [cell, cell]
    expect read_with("(needs)", cell).questions.all(asked => asked.needs == name_key(cell))
  }
}

test "a dash, none or n/a in a type's own row is a value, and not a placeholder" {
  typology = read("Type,Slip\nA,-\nB,None\nC,n/a\nD,?")
  expect typology.questions[0].choices.map(choice => choice.label) == ["-", "None", "n/a"]
}

test "a spreadsheet's export reads like a plain file" {
  plain = read("Type,Colour\nA,red|grey|buff\nB,red|grey")
  expect read("\u{feff}Type;Colour\r\nA;red|grey|buff\r\n;\r\nB;\"red|grey\"\r\n") == plain
}

test "whatever separates its cells, a table is read as it was meant or is refused" {
  plain = "Type,Colour,Lip\nSamian,red|buff,bead\nGreyware,grey,plain"
  separator = Char(u8(each(0..256)))
  typology = read(plain.replace(",", "{separator}")) catch _ {
    expect separator is not ',' | ';' | '\t'
    return
  }

  expect typology == read(plain)
}

test "a question may be typed on several lines that have semicolons" {
  prompt = "Wet it;\ndry it;\nscrape it;\ntilt it;\nlook; what colour is it?"
  expect read_with("(question)", prompt).questions[0].prompt == prompt
}

table Mark  | text: Str {
  comma     | ","
  semicolon | ";"
  tab       | "\t"
  quote     | "\""
  new_line  | "\n"
}

test "nothing inside a quoted cell is taken for the separator" (marks: List<Mark>) {
  line = marks.map(mark => mark.text).join("")
  source = "Type,Colour\n(needs),CELL\nA,red\nB,grey".replace(",", each(",", ";", "\t"))
  expect read(source.replace("CELL", quoted("-{line}-\n".repeat(6))))
    == read(source.replace("CELL", ""))
}

fn mistake_in(text: Str) -> Text {
  _ = read(text) catch e { return e.message }
  ""
}

test "a mistake in the table is reported with its row" {
  expect mistake_in("") == "it's empty"
  expect mistake_in("Type,Colour\n(needs),rim") == "it has no types"
  expect mistake_in("Type,,Rim\nA,a,b") == "row 1: column 2 has no name"
  expect mistake_in("Type,Rim,RIM\nA,a,b") == "row 1: there are two columns called RIM"
  expect mistake_in("Type,Colour\nA,red\n\na,grey") == "row 4: a is in the table twice"
  expect mistake_in("Type,Colour\n,red") == "row 2: the type has no name"
  expect mistake_in("Type,Colour\nA") == "row 2: it has 1 cell, and the header has 2"
  expect mistake_in("Type,Colour\nA,red|") == "row 2: Colour has a | without a value on each side"
  expect mistake_in("Type,Colour\n(need),rim") == "row 2: (need) should be (question) or (needs)"
  expect mistake_in("Type,Colour\nA,\"red").contains("line 2")
}

test "of several mistakes, one in the CSV is reported first, and then the topmost" {
  expect mistake_in("Type,,Rim\nA\nB,\"red").contains("line 3")
  expect mistake_in("Type,Colour\n(needs),\"\n\"\nA,\"red").contains("line 4")
  expect mistake_in("Type,Colour\nA,red|\n(needs),\n(needs),").starts_with("row 2: Colour has a |")
  expect mistake_in("Type,Colour,\n,(needs),-\nA,red,") == "row 2: the type has no name"
}

test "a damaged table is read or refused, and never panics" (position: u8, byte: u8?) {
  var bytes = copy "Type,Colour,Rim\n(needs),,rim\nA,red|grey,\"bead\"\nB,?,\n".bytes
  index = Int(position) % bytes.size
  if byte is some(new) { bytes[index] = new } else { bytes.truncate(index) }
  _ = mistake_in(bytes.utf8_lossy())
}

test "a ditto mark in the (needs) or (question) row is refused if it would swallow a type" {
  expect mistake_in("Type,Colour\n{each("(needs)", "(question)")},\"\nA,\"\nB,red")
    .starts_with("row 2: a cell runs past")
}

test "empty columns at the end of a table are ignored" {
  [question] = read("Type,Colour,,\nA,red,,\nB,grey,,").questions else panic("it has one trait")
  expect question.prompt == "Colour?"
  expect question.choices.map(choice => choice.label) == ["red", "grey"]
}

test "a trait that has something in it and no name is refused, by its own column's number" {
  expect mistake_in("Type,Colour,,\nA,red,,fine\nB,grey,,") == "row 1: column 4 has no name"
}

type Gap = Int where 0 <= it <= 2

test "empty columns change nothing, wherever they are" (gaps: (Gap, Gap, Gap, Gap)) {
  plain = "Type,Colour,Lip\n(question),What colour?,\n(needs),-,rim\nA,red,\nB,,"
  (separator, empty) = (each(",", ";", "\t"), each("", " ", "\"\""))
  lines = plain.lines().map(line => {
    var cells = List<Text>()
    for at, gap in [gaps.0, gaps.1, gaps.2, gaps.3] {
      cells.grow_by(gap, Text(empty))
      if line.split(',').get(at) is some(cell) { cells.push(cell) }
    }

    cells.join(separator)
  })

  expect read(lines.join("\n")) == read(plain)
}

test "a column with no name is ignored if it has only a placeholder" {
  row = each("(needs)", "(question)")
  expect read("Type,Colour,\n{row},,{each("-", "n/a")}\nA,red,") == read("Type,Colour\nA,red")
  expect mistake_in("Type,Colour,\n{row},,rim\nA,red,") == "row 1: column 3 has no name"
}

test "a dash or a ? in a type's own row needs a heading, but the types' names don't" {
  expect mistake_in(",Type,Colour,\n,A,red,{each("-", "?")}") == "row 1: column 4 has no name"
  expect read(",Colour\nA,red") == read("Type,Colour\nA,red")
}

test "a table whose traits are all empty columns has no traits" {
  expect mistake_in("Type,,\nA,,").starts_with("row 1: it has no traits")
}
