test "every Vietnamese letter loses all its accents, however it's typed" {
  (bare, accented) = each(
    ("a", "àáảãạăằắẳẵặâầấẩẫậ"),
    ("d", "đ\u{f0}"),
    ("e", "èéẻẽẹêềếểễệ"),
    ("i", "ìíỉĩị"),
    ("o", "òóỏõọôồốổỗộơờớởỡợ"),
    ("u", "ùúủũụưừứửữự"),
    ("y", "ỳýỷỹỵ"),
  )
  for letter in accented.chars {
    for cased in ["x{letter} 2", unicode.upper("x{letter} 2")] {
      expect plain(key(cased)) == "x{bare} 2" and plain(key(unicode.nfd(cased))) == "x{bare} 2"
    }
  }
}

test "a name with no accents stays as it is" {
  name = key(each("RAL 3020-b", "漆", "ガラス", "한지", "สีแดง"))
  expect plain(name) == name
}

expect plain(key("Grün \u{301} hoà")) == "grun hoa"
