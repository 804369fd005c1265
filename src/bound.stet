// Reads a result that only gives a bound, such as ND, <5 or >90, from a cell of the current row.

import csv { Csv }
import unicode
import ./input { Rows }
import ./lab { Level }

data Number { ppm: Level }
Number is Csv

// Returns the number in a result such as <5, or 0 for one with no number, such as ND or <LOQ.
// Returns none for any other kind of result.
pub fn upper(rows: Rows, column: Str, cell: Str) -> Level? {
  if cell.equals_no_case_ascii("ND") { return 0 }
  after = unicode.trim(try cell.strip_prefix("<"))
  if is_word(after) { return 0 }
  one_number(rows, column, after)
    else fail rows.problem("{column} must have just one number or word after its <")
}

// Returns the number in a result such as >90, or none for any other kind of result.
pub fn lower(rows: Rows, column: Str, cell: Str) -> Level? {
  after = unicode.trim(try cell.strip_prefix(">"))
  one_number(rows, column, after)
    else fail rows.problem("{column} must have just one number after its >")
}

// An accent may be part of its letter, or a mark that follows it. A few letters are invisible, and
// could stand between two words.
fn is_word(text: Str) -> Bool {
  var has_letter = false
  for c in text.chars {
    if unicode.is_default_ignorable(c) { return false }
    if unicode.is_letter(c) {
      has_letter = true
    } else if not has_letter or unicode.category(c) is not :nonspacing_mark | :spacing_mark {
      return false
    }
  }

  has_letter
}

// Anything more than one number could be a second result, as in "<5 / 140".
fn one_number(rows: Rows, column: Str, text: Str) -> Level? {
  if text.replace(",", ".").to_float() is none { return none }
  rows.read_number<Number>(column, text).ppm
}
