test "the shortcut for plain words gives the same key" {
  name = "Pb{Char(u8(each(0..256)))}x"
  expect key(name) == unicode_key(name)
}
