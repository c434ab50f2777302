type Typed = word | empty | ditto | spaced_ditto
type Line = (Typed, Typed, Typed)
type Lines = List<Line> where it.size <= 8

table Typed.text(self) -> Str {
  :word         => "x"
  :empty        => ""
  :ditto        => "\""
  :spaced_ditto => "\" \u{a0}"
}

test "each line that's typed by hand is a row, or else the file is refused" (lines: Lines) {
  (separator, ending) = (each(",", ";", "\t"), each("\n", "\r\n"))
  var text = "a,b,c,d\n"
  for at, (first, second, third) in lines {
    text.add("{first.text()},R{at},{second.text()},{third.text()}\n")
  }

  source = read(text.replace(",", separator).replace("\n", ending)) catch _ {
    expect text.has('"')
    return
  }

  expect source.rows.size == lines.size
}

fn mistake_in(text: Str) -> Text {
  _ = read(text) catch e { return e.message }
  ""
}

test "a ditto mark is reported in its own row, before any mistake that it leads to" {
  (text, number) = each(
    ("a,\"\nb,\"\nc,d", 1),
    ("a,b\n\n\"two\nlines\",x\nc,\"\nd,\"", 4),
    ("a,b\nc,\"\nd,\"\ne,\"", 2),
    ("a,b,c\nd,\",e\nf,g,\"", 2),
    ("a,b\n\"\n\"\nc,d", 2),
    ("a,b\nc,\"\rd,\"", 2),
  )
  expect mistake_in(text)
    == "row {number}: a cell runs past the end of its line, and a ditto mark may be the cause"
}

test "any other cell may have a line break, or begin with a separator" {
  cell = each("rim,\nsooted", " rim\n", ";\nrim", ",", " , rim", "\"\nrim")
  expect read("a,b\nc,\"{cell.replace("\"", "\"\"")}\"").rows[0].cells[1] == cell.trim()
}

table Sign  | text: Str {
  comma     | ","
  semicolon | ";"
  tab       | "\t"
}

// How many of each sign a line has, in the order of `Sign.all`.
type Few = Int where 0 <= it <= 3
type Signs = (Few, Few, Few)
type Body = List<Signs> where it.size <= 25

test "a file is read as it was written, unless another separator would suit it too" (
  heading: Signs,
  body: Body,
  has_uniform_rows: Bool,
) {
  (separator, columns) = (each(Sign.all), each(2, 4))
  counts = ([heading] + body.map(signs => if has_uniform_rows { body[0] } else { signs })).map(
    signs => [signs.0, signs.1, signs.2]
  )
  others = Sign.all.filter(sign => sign != separator)
  written = counts.map(line => {
    first = "a" + others.map(sign => "{sign.text}b".repeat(line[Int(sign)])).join("")
    [first] + List.filled(columns - 1, Text("c"))
  })

  is_in_doubt = others.any(sign => {
    counts[0][Int(sign)] > 0 and counts.all(line => line[Int(sign)] == counts[0][Int(sign)])
  })

  if is_in_doubt { return }

  source = read(written.map(cells => cells.join(separator.text)).join("\n"))
  expect ([source.header] + source.rows).map(row => copy row.cells) == written
}

test "blank rows don't count for or against a separator" {
  expect read(";\n\na;b, c, d\n;;;\n \ne, f;g\n;").rows == [Row { number: 6, cells: ["e, f", "g"] }]
}

test "the separator is guessed if several suit the file, or none does" {
  expect read("a;b;c,d\ne;f;g,h").header.cells == ["a", "b", "c,d"]
  expect read("a,b,c;d\ne,f,g;h").header.cells == ["a", "b", "c;d"]
  expect mistake_in("a;b;c\nd;e;f\ng;h") == "row 3: it has 2 cells, and the header has 3"
}

test "a ditto mark is found in a file whose separator would be guessed wrongly" {
  expect mistake_in("a;b, c, d;e\nf, g;\";h\ni, j;\";k").starts_with("row 2: a cell runs past")
}
