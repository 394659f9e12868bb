// Reads the rows of a CSV file that a person or a spreadsheet wrote.

import csv

// What's wrong with an input file, and on which line, if it's about just one.
pub data Mistake { line: Size? = none, message: Text }

pub type Row { header: [Text], cells: [Text], line: Size }

// The cell in this column, without the spaces around it. It's empty if the file has no such column,
// or if the row ends before it.
pub fn Row.cell(self, column: Str) -> Str {
  at = @header.find_where(name => name == column) else return ""
  if at < @cells.size { @cells[at].trim() } else { "" }
}

pub fn Row.mistake(self, message: Str) -> Mistake { Mistake { line: @line, message } }

fn read_header(edit reader: csv.Reader, required: [Str]) -> List<Text> {
  if not reader.next() { fail Mistake { message: "the file is empty" } }
  header = reader.row.map(name => name.trim().lower_ascii())
  var seen = Set<Text>()
  for name in header {
    if seen.has(name) { fail Mistake { message: "the header has \"{name}\" twice" } }
    if not name.is_empty() { seen.add(name) }
  }

  for name in required {
    if not seen.has(name) {
      fail Mistake { message: "the header has no \"{name}\" column" }
    }
  }

  header
}

// Passes each row that isn't blank to `handle`. Columns are found by name, in any order or case.
pub fn each_row(text: Str, required: [Str], handle: fn(Row) fails Mistake) {
  var reader = csv.reader(text, csv.guess_separator(text))
  {
    header = read_header(edit reader, required)
    while reader.next() {
      if reader.row.all(cell => cell.is_blank()) { continue }
      row = Row { header, cells: reader.row, line: reader.line }
      if row.cells.size > header.size { fail row.mistake("the row has more cells than the header") }
      handle(row)
    }
  } catch csv.ParseError(e) {
    fail Mistake { line: e.line, message: "{e.kind.message()}" }
  }
}
