// Reads a CSV file that a person keeps in a spreadsheet.
import csv
import unicode
import ./mistake { Mistake }

// `number` is the one that a spreadsheet shows beside the row.
pub data Row { number: Size, cells: List<Text> }

// A file's rows as they were typed, with nothing trimmed or checked. If it stops being CSV, these
// are the rows before that `csv_mistake`.
pub type Draft { pub rows: List<Row> = [], separator: csv.Separator, csv_mistake: Mistake? = none }

// Every row has as many cells as the header. `column_numbers` has each column's place in the file,
// from 1.
pub data Sheet { header: Row, rows: List<Row>, column_numbers: List<Int> }

pub fn read(text: Str) -> Sheet { Draft.read(text).into_sheet() }

pub fn Draft.read(text: Str) -> Draft {
  var draft = Draft { separator: separator_of(text) }
  var reader = csv.reader(text, draft.separator)
  while (reader.next() catch e {
    return Draft { ..draft, csv_mistake: Mistake { message: "{e}" } }
  }) {
    draft.rows.push(Row { number: reader.row_number, cells: reader.row })
  }

  draft
}

// Trims each cell, leaves out the rows that are blank, and checks the rest.
pub fn Draft.into_sheet(take self) -> Sheet {
  var rows = take @rows
  for edit row in rows {
    if row.cells.any(cell => may_be_ditto(cell, @separator)) {
      fail row.mistake("a cell runs past the end of its line, and a ditto mark may be the cause")
    }

    for edit cell in row.cells { cell = Text(unicode.trim(cell)) }
  }

  // A ditto mark is reported first, since it may be what spoiled the CSV.
  if @csv_mistake is some(mistake) { fail mistake }

  rows.retain(row => not is_blank_row(row.cells))
  if rows.is_empty() { fail Mistake { message: "it's empty" } }
  header = rows.remove(0)
  if rows.first_where(row => row.cells.size != header.cells.size) is some(row) {
    fail row.mistake(
      "it has {row.cells.size.with_noun("cell", "cells")}, and the header has {header.cells.size}"
    )
  }

  Sheet { column_numbers: List.filled_by(header.cells.size, column => column + 1), header, rows }
}

// A column is empty if it has no heading, and nothing under it.
pub fn Sheet.drop_empty_columns(edit self) {
  var used = List<Size>()
  for column, title in @header.cells {
    if not title.is_empty() or @rows.any(row => not row.cells[column].is_empty()) {
      used.push(column)
    }
  }

  @column_numbers = used.map(column => @column_numbers[column])
  @header.keep_only(used)
  for edit row in @rows { row.keep_only(used) }
}

fn Row.keep_only(edit self, columns: [Size]) {
  @cells = columns.map(column => replace(edit @cells[column], ""))
}

pub fn Row.mistake(self, problem: Str) -> Mistake {
  Mistake { message: "row {@number}: {problem}" }
}

const separators: [csv.Separator] = [',', ';', '\t']

fn separator_of(text: Str) -> csv.Separator {
  [only] = separators.filter(separator => suits(text, separator)) else return guess_separator(text)
  only
}

// True if it gives the header two or more cells, and every row as many.
fn suits(text: Str, separator: csv.Separator) -> Bool {
  var reader = csv.reader(text, separator), columns = 0
  while (reader.next() catch _ { return false }) {
    if is_blank_row(reader.row) { continue }
    if columns == 0 { columns = reader.row.size }
    if columns < 2 or reader.row.size != columns { return false }
  }

  columns > 0
}

fn is_blank_row(cells: [Text]) -> Bool { cells.all(cell => unicode.trim(cell).is_empty()) }

// What's inside a cell mustn't be taken for the file's separator, so this hides all that's in
// quotes, and the bars that separate a cell's values.
fn guess_separator(text: Str) -> csv.Separator {
  var outline = ""
  for at, piece in text.split('"').list() {
    outline.add(if at % 2 == 0 { piece } else { "x" })
  }

  csv.guess_separator(outline.replace("|", " "))
}

fn is_line_break(char: Char) -> Bool { char is '\n' | '\r' }

// A lone quote opens a cell that runs on to the next one, and so takes in the rows between them.
// Such a cell starts with what should have ended it.
fn may_be_ditto(cell: Str, separator: csv.Separator) -> Bool {
  for char in cell.chars {
    if is_line_break(char) or char == Char(separator) { return cell.chars.any(is_line_break) }
    if not char.is_space() { return false }
  }

  false
}
