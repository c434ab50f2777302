type Typed = word | empty | ditto | spaced_ditto
type Line = (Typed, Typed, Typed)
type Lines = List<Line> where it.size <= 8

table Typed.text(self) -> Str {
  :word         => "x"
  :empty        => ""
  :ditto        => "\""
  :spaced_ditto => "\" \u{a0}"
}

test "each line that's typed by hand is a row, or else the file is refused" (lines: Lines) {
  (separator, ending) = (each(",", ";", "\t"), each("\n", "\r\n"))
  var text = "a,b,c,d\n"
  for at, (first, second, third) in lines {
    text.add("{first.text()},R{at},{second.text()},{third.text()}\n")
  }

  source = read(text.replace(",", separator).replace("\n", ending)) catch _ {
    expect text.has('"')
    return
  }

  expect source.rows.size == lines.size
}
