type Typed = word | empty | ditto | spaced_ditto
type Line = (Typed, Typed, Typed)
type Lines = List<Line> where it.size <= 8

table Typed.text(self) -> Str {
  :word         => "x"
  :empty        => ""
  :ditto        => "\""
  :spaced_ditto => "\" \u{a0}"
}

test "each line that's typed by hand is a row, or else the file is refused" (lines: Lines) {
  (separator, ending) = (each(",", ";", "\t"), each("\n", "\r\n"))
  var text = "a,b,c,d\n"
  for at, (first, second, third) in lines {
    text.add("{first.text()},R{at},{second.text()},{third.text()}\n")
  }

  source = read(text.replace(",", separator).replace("\n", ending)) catch _ {
    expect text.has('"')
    return
  }

  expect source.rows.size == lines.size
}

fn mistake_in(text: Str) -> Text {
  _ = read(text) catch e { return e.message }
  ""
}

test "a ditto mark is reported in its own row, before any mistake that it leads to" {
  (text, number) = each(
    ("a,\"\nb,\"\nc,d", 1),
    ("a,b\n\n\"two\nlines\",x\nc,\"\nd,\"", 4),
    ("a,b\nc,\"\nd,\"\ne,\"", 2),
    ("a,b,c\nd,\",e\nf,g,\"", 2),
    ("a,b\n\"\n\"\nc,d", 2),
    ("a,b\nc,\"\rd,\"", 2),
  )
  expect mistake_in(text)
    == "row {number}: a cell runs past the end of its line, and a ditto mark may be the cause"
}

test "any other cell may have a line break, or begin with a separator" {
  cell = each("rim,\nsooted", " rim\n", ";\nrim", ",", " , rim", "\"\nrim")
  expect read("a,b\nc,\"{cell.replace("\"", "\"\"")}\"").rows[0].cells[1] == cell.trim()
}
