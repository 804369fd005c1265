// Reads the rows of a table that was saved from a spreadsheet.

import csv { Csv }
import unicode

// A table's text, and the name that messages call it by.
pub data File { name: Text, text: Text }

pub data Problem { file: Text, line: Int?, message: Text }

pub Problem is Shown {
  fn text(self) -> Text {
    if @line is some(line) { "{@file}, line {line}: {@message}" } else { "{@file}: {@message}" }
  }
}

pub fn File.problem(self, message: Str) -> Problem { Problem { file: @name, line: none, message } }

pub type Name = Text where not key(it).is_empty(), "can't be blank"

// Names match whatever their case, however their accents and spaces were typed, and whatever
// invisible characters were pasted in with them.
pub fn key(name: Str) -> Text {
  // Every row of a long history has words such as Pb, which need none of Unicode's tables.
  if name.bytes.all(byte => byte is '!'..='~') { name.lower_ascii() } else { unicode_key(name) }
}

fn unicode_key(name: Str) -> Text {
  visible = unicode.split_where(name, unicode.is_default_ignorable).join("")
  unicode.name_key(unicode.words(visible).join(" "))
}

// Goes through the rows of a File.
pub type Rows { file: read File, reader: csv.Reader, decimal_mark: csv.DecimalMark }

// Fails unless the header has a column for each field of T. Other columns are ignored.
pub fn rows<T: Csv>(file: File) -> Rows {
  separator = csv.guess_separator(file.text)
  var reader = csv.named_reader(file.text, separator) catch e { fail malformed(file, e) }
  reader.rename_columns(name => key(name)) catch e { fail malformed(file, e) }
  for column in csv.column_names<T>() {
    if not reader.names.has(column) { fail file.problem("the header has no column {column}") }
  }

  // A spreadsheet set to Vietnamese writes 1,5 and separates its cells with semicolons.
  Rows { file, reader, decimal_mark: if separator == ';' { :comma } else { :point } }
}

fn malformed(file: File, error: csv.ParseError) -> Problem {
  Problem { file: file.name, line: error.line, message: "{error.kind.message()}" }
}

// Moves to the next row that isn't blank, or returns false at the end.
pub fn Rows.next(edit self) -> Bool {
  while (@reader.next() catch e { fail malformed(@file, e) }) {
    if not @reader.row.all(cell => cell.is_blank()) { return true }
  }

  false
}

pub fn Rows.read<T: Csv + Owned>(self) -> T {
  @reader.decode<T>(csv.RecordOptions { trim_cells: true, decimal_mark: @decimal_mark }) catch e {
    fail @problem("{e.column} {e.message}")
  }
}

// Where a row is.
pub data Place { file: read File, line: Size }

pub fn Place.problem(self, message: Str) -> Problem {
  Problem { file: @file.name, line: @line, message }
}

pub fn Rows.place(self) -> Place { Place { file: @file, line: @reader.line } }

// A problem with the current row.
pub fn Rows.problem(self, message: Str) -> Problem { @place().problem(message) }
