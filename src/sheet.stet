// Reads the rows of a CSV file that a person or a spreadsheet wrote.

import csv
import unicode

// What's wrong with an input file, and on which line, if it's about just one.
pub data Mistake { line: Size? = none, message: Text }

// How much a file needs a column. One that's `optional_unless_misnamed` would do harm if it were
// overlooked, so a file that lacks it can't have another heading with its name in it.
pub type Need = required | optional | optional_unless_misnamed

// A column that's read. Its name is in lowercase.
pub data Column { name: Text, need: Need = :required }

pub type Row { header: [Text], cells: [Text], line: Size }

// The cell in this column, without the spaces around it. It's empty if the file has no such column,
// or if the row ends before it.
pub fn Row.cell(self, column: Str) -> Str {
  at = @header.find_where(name => name == column) else return ""
  if at < @cells.size { unicode.trim(@cells[at]) } else { "" }
}

pub fn Row.mistake(self, message: Str) -> Mistake { Mistake { line: @line, message } }

// Moves to the next row that isn't blank, and returns false if there's none.
fn next_row(edit reader: csv.Reader) -> Bool {
  while reader.next() {
    if not reader.row.all(cell => cell.is_blank()) { return true }
  }

  false
}

fn name_of(heading: Str) -> Text { unicode.trim(heading).lower_ascii() }

// Returns the name of each of the file's columns. A repeated column is reported before one that's
// missing or misnamed, and those in the order of `columns`.
fn read_header(edit reader: csv.Reader, columns: [Column]) -> List<Text> {
  if not next_row(edit reader) { fail Mistake { message: "the file is empty" } }
  headings = reader.row
  header = headings.map(heading => name_of(heading))
  for column in columns {
    if header.count(name => name == column.name) > 1 {
      fail Mistake { message: "the header has \"{column.name}\" twice" }
    }
  }

  for column in columns {
    if header.any(name => name == column.name) { continue }
    match column.need {
      :required => fail Mistake { message: "the header has no \"{column.name}\" column" }
      :optional => {}
      :optional_unless_misnamed => if header.find_where(it => it.contains(column.name))
          is some(at) {
        written = unicode.trim(headings[at])
        fail Mistake { message: "the column \"{written}\" must be named \"{column.name}\"" }
      }
    }
  }

  header
}

const separators: List<csv.Separator> = [',', ';', '\t', '|']

// The separator is the one that gives the required columns, since blank rows can mislead a guess.
// If none does, the guess is only used to say what's wrong.
fn find_separator(text: Str, columns: [Column]) -> csv.Separator {
  required = columns.filter(column => column.need == :required)
  for separator in separators {
    var reader = csv.reader(text, separator)
    _ = read_header(edit reader, required) catch _ { continue }
    return separator
  }

  csv.guess_separator(text)
}

// Passes each row that isn't blank to `handle`. Columns are found by name, in any order or case,
// and any others are ignored.
pub fn each_row(text: Str, columns: [Column], handle: fn(Row) fails Mistake) {
  var reader = csv.reader(text, find_separator(text, columns))
  {
    header = read_header(edit reader, columns)
    while next_row(edit reader) {
      row = Row { header, cells: reader.row, line: reader.line }
      if row.cells.size > header.size { fail row.mistake("the row has more cells than the header") }
      handle(row)
    }
  } catch csv.ParseError(e) {
    fail Mistake { line: e.line, message: "{e.kind.message()}" }
  }
}
