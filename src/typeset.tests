expect width("", 10) == 0
expect width("e\u{301}", 100) == width("e", 100)
expect width("WWW", 10) > width("aaa", 10) > width("iii", 10)

expect wrap("", 10, 50).is_empty()
expect wrap("one  and one and one", 10, 50) == ["one  and ", "one and ", "one"]
expect wrap("信言不美美言不信", 10, 35) == ["信言不", "美美言", "不信"]

test "a letter keeps its marks, even in a row that's too narrow for it" {
  expect wrap("שָׁלוֹ", 10, 1) == ["שָׁ", "ל", "וֹ"]
}

test "rows fit, and join up to the text" (words: List<Text>, max_width: u8) {
  text = words.join(" ")
  rows = wrap(text, 10, max_width)
  expect rows.join("") == text
  for row in rows {
    shown = unicode.trim(row)
    expect not row.is_empty()
    expect width(shown, 10) <= max_width or unicode.grapheme_count(shown) == 1
  }
}
