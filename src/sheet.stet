// Reads a CSV file that a person keeps in a spreadsheet.
import csv
import unicode
import ./mistake { Mistake }

// `number` is the one that a spreadsheet shows beside the row.
pub data Row { number: Size, cells: List<Text> }

// Every row has as many cells as the header.
pub data Sheet { header: Row, rows: List<Row> }

pub fn Row.mistake(self, problem: Str) -> Mistake {
  Mistake { message: "row {@number}: {problem}" }
}

// Returns the index of each column that has a heading, or something under it.
pub fn Sheet.used_columns(self) -> List<Size> {
  var columns = List<Size>()
  for column, title in @header.cells {
    if not title.is_empty() or @rows.any(row => not row.cells[column].is_empty()) {
      columns.push(column)
    }
  }

  columns
}

pub fn Row.with_only(self, columns: [Size]) -> Row {
  Row { number: @number, cells: columns.map(column => copy @cells[column]) }
}

const separators: [csv.Separator] = [',', ';', '\t']

fn separator_of(text: Str) -> csv.Separator {
  [only] = separators.filter(separator => suits(text, separator)) else return guess_separator(text)
  only
}

// True if it gives the header two or more cells, and every row as many.
fn suits(text: Str, separator: csv.Separator) -> Bool {
  var reader = csv.reader(text, separator), columns = 0
  while (reader.next() catch _ { return false }) {
    if is_blank(reader.row) { continue }
    if columns == 0 { columns = reader.row.size }
    if columns < 2 or reader.row.size != columns { return false }
  }

  columns > 0
}

fn is_blank(cells: [Text]) -> Bool { cells.all(cell => unicode.trim(cell).is_empty()) }

// What's inside a cell mustn't be taken for the file's separator, so this hides all that's in
// quotes, and the bars that separate a cell's values.
fn guess_separator(text: Str) -> csv.Separator {
  var outline = ""
  for at, piece in text.split('"').list() {
    outline.add(if at % 2 == 0 { piece } else { "x" })
  }

  csv.guess_separator(outline.replace("|", " "))
}

fn is_line_break(char: Char) -> Bool { char is '\n' | '\r' }

// A lone quote opens a cell that runs on to the next one, and so takes in the rows between them.
// Such a cell starts with what should have ended it.
fn may_be_ditto(cell: Str, separator: csv.Separator) -> Bool {
  for char in cell.chars {
    if is_line_break(char) or char == Char(separator) { return cell.chars.any(is_line_break) }
    if not char.is_space() { return false }
  }

  false
}

pub fn leave_alone(edit _cells: List<Text>) {}

// Trims each cell, and leaves out the rows that are blank. Before that, `tidy` may change a row's
// cells.
pub fn read(text: Str, tidy: fn(edit List<Text>) = leave_alone) -> Sheet {
  separator = separator_of(text)
  var reader = csv.reader(text, separator)
  var rows = List<Row>()
  while (reader.next() catch e { fail Mistake { message: "{e}" } }) {
    var row = Row { number: reader.row_number, cells: reader.row }
    tidy(edit row.cells)
    if row.cells.any(cell => may_be_ditto(cell, separator)) {
      fail row.mistake("a cell runs past the end of its line, and a ditto mark may be the cause")
    }

    for edit cell in row.cells { cell = Text(unicode.trim(cell)) }
    if not is_blank(row.cells) { rows.push(row) }
  }

  if rows.is_empty() { fail Mistake { message: "it's empty" } }
  header = rows.remove(0)
  if rows.first_where(row => row.cells.size != header.cells.size) is some(row) {
    fail row.mistake(
      "it has {row.cells.size.with_noun("cell", "cells")}, and the header has {header.cells.size}"
    )
  }

  Sheet { header, rows }
}
