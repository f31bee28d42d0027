expect full_name('(') == ["left", "paren"]
expect short_name('(') == ["paren"] and short_name(')') == ["paren"]
expect full_name('☃') == ["symbol", "2603"]

test "letters of any script are letters, but invisible ones are symbols" {
  expect class_of(each('a', 'Z', 'é', 'ж', '名')) == :letter
  expect class_of(each('_', '\u{a0}', '\u{200b}', '\u{3164}', '\u{fe0f}', '🙂')) == :symbol
}

test "every symbol on the keyboard has a name of its own" {
  symbols = List.filled_by(94, i => Char(u8(33 + i))).filter(c => class_of(c) == :symbol)
  expect Set.of(symbols.map(full_name)).size == 32
  expect symbols.all(c => full_name(c)[0] != "symbol" and short_name(c).size == 1)
}
