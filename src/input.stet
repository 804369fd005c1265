// Reads the rows of a table that was saved from a spreadsheet, and says where a problem is.

import csv { Csv }
import unicode
import ./names { Spelling, key }

// A table's text, and the name that messages call it by.
pub data File { name: Text, text: Text }

pub data Problem { file: Text, line: Int?, message: Text }

pub Problem is Shown {
  fn text(self) -> Text {
    if @line is some(line) { "{@file}, line {line}: {@message}" } else { "{@file}: {@message}" }
  }
}

pub fn File.problem(self, message: Str) -> Problem { Problem { file: @name, line: none, message } }

// Goes through the rows of a File.
pub type Rows {
  file: read File,
  reader: csv.Reader,
  separator: csv.Separator,
  decimal_mark: csv.DecimalMark,
  mass_columns: List<Text>,
}

// Fails unless the header has a column for each field of T. Other columns are ignored.
pub fn rows<T: Csv>(file: File) -> Rows {
  separator = separator_of<T>(file)
  var reader = csv.named_reader(file.text, separator) catch e { fail malformed(file, e) }
  check_quotes(Place { file, line: reader.line }, reader.names, separator)
  reader.rename_columns(name => key(name)) catch e { fail malformed(file, e) }
  for column in csv.column_names<T>() {
    if not reader.names.has(column) { fail file.problem("the header has no column {column}") }
  }

  Rows {
    file,
    reader,
    separator,
    // A spreadsheet set to Vietnamese writes 1,5 and separates its cells with semicolons.
    decimal_mark: if separator == ';' { :comma } else { :point },
    // Each column's name has its unit.
    mass_columns: csv.column_names<T>().filter(column => column.split('_').has("mg")),
  }
}

const separators: [csv.Separator] = [',', ';', '\t', '|']

// Returns the separator that puts T's columns in the header. If none does, the table will be
// refused, and a guess helps to say why.
pub fn separator_of<T: Csv>(file: File) -> csv.Separator {
  columns = csv.column_names<T>()
  for separator in separators {
    reader = csv.named_reader(file.text, separator) catch _ { continue }
    if columns.all(column => reader.names.any(name => key(name) == column)) { return separator }
  }

  csv.guess_separator(file.text)
}

fn malformed(file: File, error: csv.ParseError) -> Problem {
  Problem { file: file.name, line: error.line, message: "{error.kind.message()}" }
}

// Two stray quotes in one column, such as ditto marks, make valid CSV in which all that's between
// them is one cell. Its first line then has the rest of one row, and its last the start of another.
fn check_quotes(row: Place, cells: [Text], separator: csv.Separator) {
  for at, cell in cells {
    (_, some(last_line)) = cell.cut_last('\n') else continue
    (first_line, _) = cell.cut('\n')
    if first_line.split(separator).count() >= cells.size - at
        and last_line.split(separator).count() > at {
      fail row.problem("a cell in quotes seems to run on into a later row")
    }
  }
}

// Moves to the next row that isn't blank, or returns false at the end.
pub fn Rows.next(edit self) -> Bool {
  while (@reader.next() catch e { fail malformed(@file, e) }) {
    check_quotes(@place(), @reader.row, @separator)
    if not @reader.row.all(cell => cell.is_blank()) { return true }
  }

  false
}

pub fn Rows.read<T: Csv + Owned>(self) -> T {
  row = @reader.decode<T>(@options()) catch e { fail @problem("{e.column} {e.message}") }
  for column in @mass_columns {
    if @reader.get(column) is some(cell) and may_be_thousands(cell.trim()) {
      fail @problem(
        "{column} may have a thousands mark, so write it with none, and with at most 1 decimal place"
      )
    }
  }

  row
}

// The current row's cell in a column that the table needn't have, unless the cell is blank.
pub fn Rows.optional_cell(self, column: Str) -> Str? {
  cell = try @reader.get(column)
  if key(cell).is_empty() { none } else { unicode.trim(cell) }
}

// A separator that no number has in it. The file's own could be a comma, and would cut 1,000 in
// two.
const separator_for_numbers: csv.Separator = '|'

// Reads a number that's only part of a cell as if it were all of it, into T's one field. It's read
// as a table of one cell, so that it gets the same decimal mark and the same refusals.
pub fn Rows.read_number<T: Csv + Owned>(self, column: Str, number: Str) -> T {
  var reader = csv.reader(number, separator_for_numbers)
  _ = reader.next() catch e { fail @problem("{e.kind.message()}") }
  reader.decode<T>(@options()) catch e { fail @problem("{column} {e.message}") }
}

fn Rows.options(self) -> csv.RecordOptions {
  csv.RecordOptions { trim_cells: true, decimal_mark: @decimal_mark }
}

// Checks a cell as a Name would. It keeps the key, which a long table shouldn't work out twice.
pub fn Rows.name(self, column: Str, take cell: Text) -> Spelling {
  name = Spelling(cell)
  if name.key.is_empty() { fail @problem("{column} can't be blank") }
  name
}

// Decoding ignores trailing zeros, so it would take a gram that's written 1.000 for one milligram.
fn may_be_thousands(number: Str) -> Bool {
  groups = number.split_in(ascii_set(".,")).list()
  groups.size > 1 and groups[1].size == 3
}

// Where a row is.
pub data Place { file: read File, line: Size }

pub fn Place.problem(self, message: Str) -> Problem {
  Problem { file: @file.name, line: @line, message }
}

pub fn Rows.place(self) -> Place { Place { file: @file, line: @reader.line } }

// A problem with the current row.
pub fn Rows.problem(self, message: Str) -> Problem { @place().problem(message) }
