// How the plan, the form and the verdicts write names, counts, headings and tables.

import printf
import unicode

// Thousands aren't marked, since a Vietnamese reader takes 1,740 for less than two.
pub fn counted(count: Int, noun: Str) -> Text {
  if count == 1 { "1 {noun}" } else { "{count} {noun}s" }
}

pub fn heading(title: Str) -> Text { "== {printable(title)} ==\n\n" }

pub fn indented_table(rows: [List<Text>], alignments: [unicode.Align]) -> Text {
  cells = rows.map(row => row.map(cell => on_one_line(cell)))
  unicode.format_table(cells, alignments).lines().map(line => "  {line}\n").join("")
}

// Makes a name safe to print, as `indented_table` does for each of its cells.
pub fn printable(name: Str) -> Text { printf.replace_control_chars(on_one_line(name)) }

// Each run of line breaks, with any spaces around it, becomes one space. That keeps the name's key.
pub fn on_one_line(name: Str) -> Text {
  if not has_line_break(name) { return name }

  var line = "", rest = name
  while not rest.is_empty() {
    (word, after_word) = unicode.split_prefix_where(rest, c => not c.is_space())
    (gap, after_gap) = unicode.split_prefix_where(after_word, c => c.is_space())
    line.add(word)
    line.add(if has_line_break(gap) { " " } else { gap })
    rest = after_gap
  }

  line
}

// Besides LF and CR, a word processor may put in any of Unicode's other line breaks.
fn has_line_break(text: Str) -> Bool {
  text.chars.any(c => c is '\n'..='\r' | '\u{85}' | '\u{2028}' | '\u{2029}')
}
