// The rules for names: which spellings are one name, and how a name is kept.

import unicode

pub type Name = Text where not key(it).is_empty(), "can't be blank"

// A name as it was typed, with its key worked out once.
pub type Spelling { pub readonly typed: Text, pub readonly key: Text }
  claim @key == key(@typed)

pub fn Spelling.new(take typed: Text) -> Spelling { Spelling { key: key(typed), typed } }

// Names match whatever their case, however their accents and spaces were typed, and whatever
// invisible or look-alike characters were pasted in with them.
pub fn key(name: Str) -> Text {
  // Every row of a long history has words such as Pb, which need none of Unicode's tables.
  if name.bytes.all(byte => byte is '!'..='~') { name.lower_ascii() } else { unicode_key(name) }
}

fn unicode_key(name: Str) -> Text {
  visible = unicode.split_where(name, unicode.is_default_ignorable).join("")
  var spelled = unicode.name_key(unicode.words(visible).join(" "))
  for (other, usual) in same_spellings {
    if spelled.contains(other) { spelled = spelled.replace(other, usual) }
  }

  spelled
}

const same_spellings: [(Str, Str)] = [
  // A Vietnamese keyboard puts these tones on either vowel, depending on a setting.
  ("oà", "òa"),
  ("oá", "óa"),
  ("oả", "ỏa"),
  ("oã", "õa"),
  ("oạ", "ọa"),
  ("oè", "òe"),
  ("oé", "óe"),
  ("oẻ", "ỏe"),
  ("oẽ", "õe"),
  ("oẹ", "ọe"),
  ("uỳ", "ùy"),
  ("uý", "úy"),
  ("uỷ", "ủy"),
  ("uỹ", "ũy"),
  ("uỵ", "ụy"),
  // The capitals of these two letters look just like Đ.
  ("\u{f0}", "đ"),
  ("\u{256}", "đ"),
  // A word processor puts in these dashes and quotes.
  ("\u{2010}", "-"),
  ("\u{2011}", "-"),
  ("\u{2013}", "-"),
  ("\u{2014}", "-"),
  ("\u{2212}", "-"),
  ("\u{2018}", "'"),
  ("\u{2019}", "'"),
  ("\u{201c}", "\""),
  ("\u{201d}", "\""),
]
