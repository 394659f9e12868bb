// Reads the rows of a CSV file that a person or a spreadsheet wrote.

import csv
import unicode

// What's wrong with an input file, and on which line, if it's about just one.
pub data Mistake { line: Size? = none, message: Text }

pub type Row { header: [Text], cells: [Text], line: Size }

// The cell in this column, without the spaces around it. It's empty if the file has no such column,
// or if the row ends before it.
pub fn Row.cell(self, column: Str) -> Str {
  at = @header.find_where(name => name == column) else return ""
  if at < @cells.size { unicode.trim(@cells[at]) } else { "" }
}

pub fn Row.mistake(self, message: Str) -> Mistake { Mistake { line: @line, message } }

// Moves to the next row that isn't blank, and returns false if there's none.
fn next_row(edit reader: csv.Reader) -> Bool {
  while reader.next() {
    if not reader.row.all(cell => cell.is_blank()) { return true }
  }

  false
}

fn name_of(heading: Str) -> Text { unicode.trim(heading).lower_ascii() }

fn read_header(edit reader: csv.Reader, required: [Str], optional: [Str]) -> List<Text> {
  if not next_row(edit reader) { fail Mistake { message: "the file is empty" } }
  header = reader.row.map(heading => name_of(heading))
  for column in required + optional {
    if header.count(name => name == column) > 1 {
      fail Mistake { message: "the header has \"{column}\" twice" }
    }
  }

  for column in required {
    if not header.any(name => name == column) {
      fail Mistake { message: "the header has no \"{column}\" column" }
    }
  }

  header
}

// Fails if there's no such column, but a heading that has its name in it was likely meant for it.
fn refuse_misnamed(headings: [Text], column: Str) {
  if headings.any(heading => name_of(heading) == column) { return }
  if headings.first_where(heading => name_of(heading).contains(column)) is some(heading) {
    fail Mistake { message: "the column \"{unicode.trim(heading)}\" must be named \"{column}\"" }
  }
}

const separators: List<csv.Separator> = [',', ';', '\t', '|']

// The separator is the one that gives a good header, since blank rows can mislead a guess. If none
// does, the guess is only used to say what's wrong.
fn find_separator(text: Str, required: [Str]) -> csv.Separator {
  for separator in separators {
    var reader = csv.reader(text, separator)
    _ = read_header(edit reader, required, []) catch _ { continue }
    return separator
  }

  csv.guess_separator(text)
}

// Passes each row that isn't blank to `handle`. Columns are found by name, in any order or case,
// and those that are neither required nor optional are ignored. `not_to_miss` is an optional column
// that would do harm if it were ignored for being misnamed.
pub fn each_row(
  text: Str,
  required: [Str],
  optional: [Str],
  not_to_miss: Str? = none,
  handle: fn(Row) fails Mistake,
) {
  var reader = csv.reader(text, find_separator(text, required))
  {
    header = read_header(edit reader, required, optional)
    if not_to_miss is some(column) { refuse_misnamed(reader.row, column) }
    while next_row(edit reader) {
      row = Row { header, cells: reader.row, line: reader.line }
      if row.cells.size > header.size { fail row.mistake("the row has more cells than the header") }
      handle(row)
    }
  } catch csv.ParseError(e) {
    fail Mistake { line: e.line, message: "{e.kind.message()}" }
  }
}
