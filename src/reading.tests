import ./input { File }

// What `upper_bound` makes of a cell: its reading, or the refusal.
fn outcome_of(cell: Str) -> Text {
  file = File { name: "a.csv", text: "ppm" }
  rows = input.rows<Number>(file)
  bound = upper_bound(rows, "ppm", cell) catch problem { return problem.message }
  "{bound else panic("{cell} is a bound")}"
}

// These are of Vietnamese, as any keyboard types it, and of some other languages.
const letters = "aOunđĐ\u{d0}ưỠệßłж限ต".char_list()
const accents = "\u{300}\u{301}\u{302}\u{303}\u{306}\u{309}\u{31b}\u{323}\u{340}\u{1dc4}\u{e48}\u{93e}".char_list()

type Letter = Int where 0 <= it < letters.size
type Accent = Int where 0 <= it < accents.size
type Word = List<(Letter, List<Accent>)> where it.size > 0

fn typed(word: Word) -> Text {
  var text = ""
  for (letter, marks) in word {
    text.push_char(letters[letter])
    for mark in marks { text.push_char(accents[mark]) }
  }

  text
}

test "one word after < counts as <LOQ does, however its accents were typed" (word: Word) {
  spelled = each(typed(word), unicode.nfc(typed(word)), unicode.nfd(typed(word)))
  expect outcome_of("<{each("", " ")}{spelled}") == outcome_of("<LOQ")
}

const not_one_word = "ppm must have just one number or word after its <"

test "two words after <, or a word with a digit, are refused" (first: Word, second: Word) {
  other = each(" ", "\u{a0}", "\n", "\u{3164}", "/", "-", "5", "５", "²", "½")
  expect outcome_of("<{typed(first)}{other}{typed(second)}") == not_one_word
  expect outcome_of("<{typed(first)}5") == not_one_word
    and outcome_of("<5{typed(first)}") == not_one_word
}

test "an accent or an invisible letter by itself isn't a word" {
  expect outcome_of("<{each("\u{301}", "\u{3164}")}") == not_one_word
}
