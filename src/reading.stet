// A result as the lab writes it, at the bench or in history.csv, and how to read one that only
// gives a bound.

import csv { Csv }
import unicode
import ./input { Rows }
import ./lab { Level }

// ND and <LOQ are `below(0)`, since they have no number.
pub type Reading = exactly(Level) | below(Level) | above(Level)

data Number { ppm: Level }
Number is Csv

// Reads a cell of the current row such as <5, <LOQ or ND. Returns none for any other kind of
// result.
pub fn upper_bound(rows: Rows, column: Str, cell: Str) -> Reading? {
  if cell.equals_no_case_ascii("ND") { return :below(0) }
  after = unicode.trim(try cell.strip_prefix("<"))
  if is_word(after) { return :below(0) }
  number = one_number(rows, column, after)
    else fail rows.problem("{column} must have just one number or word after its <")
  :below(number)
}

// Reads a cell such as >90. Returns none for any other kind of result.
pub fn lower_bound(rows: Rows, column: Str, cell: Str) -> Reading? {
  after = unicode.trim(try cell.strip_prefix(">"))
  number = one_number(rows, column, after)
    else fail rows.problem("{column} must have just one number after its >")
  :above(number)
}

// An accent may be part of its letter, or a mark that follows it. A few letters are invisible, and
// could stand between two words.
fn is_word(text: Str) -> Bool {
  var has_letter = false
  for c in text.chars {
    if unicode.is_default_ignorable(c) { return false }
    if unicode.is_letter(c) {
      has_letter = true
    } else if not has_letter or unicode.category(c) is not :nonspacing_mark | :spacing_mark {
      return false
    }
  }

  has_letter
}

// Anything more than one number could be a second result, as in "<5 / 140".
fn one_number(rows: Rows, column: Str, text: Str) -> Level? {
  if text.replace(",", ".").to_float() is none { return none }
  rows.read_number<Number>(column, text).ppm
}
