fn texts(text: Str, spans: [Span]) -> List<Text> {
  spans.map(span => "{text[span.start..span.end]}")
}

test "words are split at spaces and punctuation, or at each character of an unspaced script" {
  text = "Tea—“café”, 2024 お茶ok"
  expect texts(text, words(text)) == ["Tea", "café", "2024", "お", "茶", "ok"]
}

test "case, punctuation and typesetting don't matter, but the order of words does" {
  expect whole("The CAFÉ's ﬁne tea\u{ad}pot!")?.key == whole("the cafe\u{301}’s fine teapot")?.key
  expect whole("green tea")?.key != whole("tea green")?.key
  expect whole(" - ") is none
}

test "phrases overlap" {
  text = "Fresh scones, every day"
  expect texts(text, phrases(text)) == ["Fresh scones, every", "scones, every day"]
  expect texts("Our tea", phrases("Our tea")) == ["Our tea"]
  expect phrases("").is_empty()
}

test "any text's phrases are parts of it" (text: Text) {
  expect texts(text, phrases(text)).all(phrase => phrase != "")
}
