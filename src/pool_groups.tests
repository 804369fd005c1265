// Which pool_groups in kinds.csv name a group, and which keep a kind out of every pool.

import unicode
import ./tables { Tables, one_product }

test "kinds that are marked -, None, N/A or Không are tested alone" {
  materials = [
    ("Sơn", "paint"),
    ("Trục", "steel"),
    ("Khung", "zinc"),
    ("Gỗ", "wood"),
    ("Bi", "glass"),
  ]
  tables = Tables {
    kinds: "Lead,steel,-\nLead,zinc,None\nLead,wood,N/A\nLead,glass,Không\nLead,paint,1",
    limits: materials.map(((_, kind)) => "Lead,Pb,{kind},90").join("\n"),
    job: one_product(
      materials.flat_map(((name, kind)) => [1, 2].map(number => "{name} {number},{kind}"))
    ),
  }

  expect tables.samples() == [
    "Lead: Sơn 1 (no past results) + Sơn 2 (no past results)",
    "Lead: Trục 1 (no past results)",
    "Lead: Trục 2 (no past results)",
    "Lead: Khung 1 (no past results)",
    "Lead: Khung 2 (no past results)",
    "Lead: Gỗ 1 (no past results)",
    "Lead: Gỗ 2 (no past results)",
    "Lead: Bi 1 (no past results)",
    "Lead: Bi 2 (no past results)",
  ]
}

fn is_pooled_in(group: Str) -> Bool {
  samples = Tables { kinds: "Lead,paint,\"{group}\"" }.samples()
  expect samples.all(sample => sample.starts_with("Lead: "))
  samples.size == 1
}

type Symbol = Int where 0 <= it < symbols.size

const symbols: [Str] = [
  "-",
  "–",
  "—",
  "_",
  ".",
  ",",
  "/",
  "?",
  "*",
  "(",
  ")",
  "×",
  "∅",
  "❌",
  " ",
  "\u{a0}",
  "\u{3164}",
]

test "symbols name a group only with a letter or a digit among them" (drawn: List<Symbol>) {
  mark = drawn.map(at => symbols[at]).join("")
  expect not is_pooled_in(mark)
  expect is_pooled_in("{mark}{each("x", "Đ", "漆", "0", "３")}{mark}")
}

test "a word for no group keeps a kind alone however it's typed, unless it's part of a name" {
  word = each("none", "no", "n/a", "na", "không", "khong")
  cased: Text = each(Text(word), unicode.upper(word))
  space = each("", " ", "\u{a0}", "\u{200b}")
  typed = "{space}{each(unicode.nfc(cased), unicode.nfd(cased))}{space}"
  expect not is_pooled_in(typed)
  expect is_pooled_in("{typed} 1") and is_pooled_in("nhóm {typed}")
}
