test "the shortcut for plain words gives the same key" {
  name = "Pb{Char(u8(each(0..256)))}x"
  expect key(name) == unicode_key(name)
}

// The five tones, as the marks that follow a vowel.
const tones: [Str] = ["\u{300}", "\u{301}", "\u{303}", "\u{309}", "\u{323}"]

fn typed_any_way(name: Str) -> Text {
  cased: Text = each(Text(name), unicode.upper(name))
  each(unicode.nfc(cased), unicode.nfd(cased))
}

test "a tone may be on either vowel of oa, oe or uy, and still tells words apart" {
  (first, second) = each(("o", "a"), ("o", "e"), ("u", "y"))
  tone = each(tones)
  typed = key(typed_any_way("sơn h{first}{tone}{second} 2"))
  expect typed != key("sơn h{first}{second} 2")
  for other in tones {
    expect (typed == key("sơn h{first}{second}{other} 2")) == (other == tone)
  }
}

test "characters that can't be told apart on a sheet are the same" {
  (plain, twin) = each(
    ("đ", "\u{f0}"),
    ("đ", "\u{256}"),
    ("-", "\u{2010}"),
    ("-", "\u{2011}"),
    ("-", "\u{2013}"),
    ("-", "\u{2212}"),
    ("'", "\u{2019}"),
    ("\"", "\u{201d}"),
  )
  expect key(typed_any_way("RAL{twin}3020")) == key("RAL{plain}3020")
}

test "other accents and letters still tell names apart" {
  names = ["do", "đo", "đỏ", "đổ", "dỏ", "hòa", "hồa", "hòà", "hò a", "ho à", "a-b", "a b", "ab"]
  expect Set.of(names.map(name => key(name))).size == names.size
}
