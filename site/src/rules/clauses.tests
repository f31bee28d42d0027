expect parse_snippets(" ( )  => ") == ["(", ")", "=>"]
expect parse_snippets("  ") is none
expect parse_words("Is-not, 'isn’t' 2") == ["is", "not", "isn't", "2"]
expect parse_words(each("", " ", "...", "'", "=\u{338}")) is none

test "a saved clause can't rename something to no words" {
  effect = each(`[]`, `[""]`, `[","]`, `["two words"]`)
  expect json.try_decode<Clause>(`{"target":"spaces","effect":{"rename":` + effect + "}}") is none
  expect json.try_decode<Clause>(`{"target":"spaces","effect":{"rename":["gap"]}}`) is not none
}

test "saved words may have any combining mark" {
  expect Words.of([each("v\u{20d7}", "\u{338}")]) is not none
}
