// Reads the rows of a table that was saved from a spreadsheet.

import csv { Csv }
import unicode

// A table's text, and the name that messages call it by.
pub data File { name: Text, text: Text }

pub data Problem { file: Text, line: Int?, message: Text }

pub Problem is Shown {
  fn text(self) -> Text {
    if @line is some(line) { "{@file}, line {line}: {@message}" } else { "{@file}: {@message}" }
  }
}

pub fn File.problem(self, message: Str) -> Problem { Problem { file: @name, line: none, message } }

pub type Name = Text where not key(it).is_empty(), "can't be blank"

// A name as it was typed, with its key worked out once.
pub type Spelling { pub readonly typed: Text, pub readonly key: Text }
  claim @key == key(@typed)

pub fn Spelling.new(take typed: Text) -> Spelling { Spelling { key: key(typed), typed } }

// Names match whatever their case, however their accents and spaces were typed, and whatever
// invisible or look-alike characters were pasted in with them.
pub fn key(name: Str) -> Text {
  // Every row of a long history has words such as Pb, which need none of Unicode's tables.
  if name.bytes.all(byte => byte is '!'..='~') { name.lower_ascii() } else { unicode_key(name) }
}

fn unicode_key(name: Str) -> Text {
  visible = unicode.split_where(name, unicode.is_default_ignorable).join("")
  var spelled = unicode.name_key(unicode.words(visible).join(" "))
  for (other, usual) in same_spellings {
    if spelled.contains(other) { spelled = spelled.replace(other, usual) }
  }

  spelled
}

const same_spellings: [(Str, Str)] = [
  // A Vietnamese keyboard puts these tones on either vowel, depending on a setting.
  ("oà", "òa"),
  ("oá", "óa"),
  ("oả", "ỏa"),
  ("oã", "õa"),
  ("oạ", "ọa"),
  ("oè", "òe"),
  ("oé", "óe"),
  ("oẻ", "ỏe"),
  ("oẽ", "õe"),
  ("oẹ", "ọe"),
  ("uỳ", "ùy"),
  ("uý", "úy"),
  ("uỷ", "ủy"),
  ("uỹ", "ũy"),
  ("uỵ", "ụy"),
  // The capitals of these two letters look just like Đ.
  ("\u{f0}", "đ"),
  ("\u{256}", "đ"),
  // A word processor puts in these dashes and quotes.
  ("\u{2010}", "-"),
  ("\u{2011}", "-"),
  ("\u{2013}", "-"),
  ("\u{2014}", "-"),
  ("\u{2212}", "-"),
  ("\u{2018}", "'"),
  ("\u{2019}", "'"),
  ("\u{201c}", "\""),
  ("\u{201d}", "\""),
]

// Goes through the rows of a File.
pub type Rows {
  file: read File,
  reader: csv.Reader,
  separator: csv.Separator,
  decimal_mark: csv.DecimalMark,
  mass_columns: List<Text>,
}

// Fails unless the header has a column for each field of T. Other columns are ignored.
pub fn rows<T: Csv>(file: File) -> Rows {
  separator = separator_of<T>(file)
  var reader = csv.named_reader(file.text, separator) catch e { fail malformed(file, e) }
  check_quotes(Place { file, line: reader.line }, reader.names, separator)
  reader.rename_columns(name => key(name)) catch e { fail malformed(file, e) }
  for column in csv.column_names<T>() {
    if not reader.names.has(column) { fail file.problem("the header has no column {column}") }
  }

  Rows {
    file,
    reader,
    separator,
    // A spreadsheet set to Vietnamese writes 1,5 and separates its cells with semicolons.
    decimal_mark: if separator == ';' { :comma } else { :point },
    // Each column's name has its unit.
    mass_columns: csv.column_names<T>().filter(column => column.split('_').has("mg")),
  }
}

const separators: [csv.Separator] = [',', ';', '\t', '|']

// Returns the separator that puts T's columns in the header. If none does, the table will be
// refused, and a guess helps to say why.
pub fn separator_of<T: Csv>(file: File) -> csv.Separator {
  columns = csv.column_names<T>()
  for separator in separators {
    reader = csv.named_reader(file.text, separator) catch _ { continue }
    if columns.all(column => reader.names.any(name => key(name) == column)) { return separator }
  }

  csv.guess_separator(file.text)
}

fn malformed(file: File, error: csv.ParseError) -> Problem {
  Problem { file: file.name, line: error.line, message: "{error.kind.message()}" }
}

// Two stray quotes in one column, such as ditto marks, make valid CSV in which all that's between
// them is one cell. Its first line then has the rest of one row, and its last the start of another.
fn check_quotes(row: Place, cells: [Text], separator: csv.Separator) {
  for at, cell in cells {
    (_, some(last_line)) = cell.cut_last('\n') else continue
    (first_line, _) = cell.cut('\n')
    if first_line.split(separator).count() >= cells.size - at
        and last_line.split(separator).count() > at {
      fail row.problem("a cell in quotes seems to run on into a later row")
    }
  }
}

// Moves to the next row that isn't blank, or returns false at the end.
pub fn Rows.next(edit self) -> Bool {
  while (@reader.next() catch e { fail malformed(@file, e) }) {
    check_quotes(@place(), @reader.row, @separator)
    if not @reader.row.all(cell => cell.is_blank()) { return true }
  }

  false
}

pub fn Rows.read<T: Csv + Owned>(self) -> T {
  row = @reader.decode<T>(@options()) catch e { fail @problem("{e.column} {e.message}") }
  for column in @mass_columns {
    if @reader.get(column) is some(cell) and may_be_thousands(cell.trim()) {
      fail @problem(
        "{column} may have a thousands mark, so write it with none, and with at most 1 decimal place"
      )
    }
  }

  row
}

// The current row's cell in a column that the table needn't have, unless the cell is blank.
pub fn Rows.optional_cell(self, column: Str) -> Str? {
  cell = try @reader.get(column)
  if key(cell).is_empty() { none } else { unicode.trim(cell) }
}

// Reads a number that's only part of a cell as if it were all of it, into T's one field.
pub fn Rows.read_number<T: Csv + Owned>(self, column: Str, number: Str) -> T {
  var reader = csv.reader(number, '|')
  _ = reader.next() catch e { fail @problem("{e.kind.message()}") }
  reader.decode<T>(@options()) catch e { fail @problem("{column} {e.message}") }
}

fn Rows.options(self) -> csv.RecordOptions {
  csv.RecordOptions { trim_cells: true, decimal_mark: @decimal_mark }
}

// Checks a cell as a Name would. It keeps the key, which a long table shouldn't work out twice.
pub fn Rows.name(self, column: Str, take cell: Text) -> Spelling {
  name = Spelling(cell)
  if name.key.is_empty() { fail @problem("{column} can't be blank") }
  name
}

// Decoding ignores trailing zeros, so it would take a gram that's written 1.000 for one milligram.
fn may_be_thousands(number: Str) -> Bool {
  groups = number.split_in(ascii_set(".,")).list()
  groups.size > 1 and groups[1].size == 3
}

// Where a row is.
pub data Place { file: read File, line: Size }

pub fn Place.problem(self, message: Str) -> Problem {
  Problem { file: @file.name, line: @line, message }
}

pub fn Rows.place(self) -> Place { Place { file: @file, line: @reader.line } }

// A problem with the current row.
pub fn Rows.problem(self, message: Str) -> Problem { @place().problem(message) }
