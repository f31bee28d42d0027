import ./sounds { sound_of }

expect full_name('(') == ["left", "paren"]
expect short_name('(') == ["paren"] and short_name(')') == ["paren"]
expect full_name('☃') == ["symbol", "2603"]

test "letters of any script are letters, but invisible ones are symbols" {
  expect class_of(each('a', 'Z', 'é', 'ж', '名')) == :letter
  expect class_of(each('_', '\u{a0}', '\u{200b}', '\u{3164}', '\u{fe0f}', '🙂')) == :symbol
}

test "every symbol on the keyboard has a name of its own" {
  symbols = List.filled_by(94, i => Char(u8(33 + i))).filter(c => class_of(c) == :symbol)
  expect Set.of(symbols.map(full_name)).size == 32
  expect symbols.all(c => full_name(c)[0] != "symbol" and short_name(c).size == 1)
}

// The claims and the plain reader both take these names on trust.
test "no symbol on the keyboard has another's name" {
  (symbols, expected) = each(
    ("()[]", "left paren, right paren, left bracket, right bracket"),
    ("\{}<>", "left brace, right brace, less than, greater than"),
    ("+-*/\\%=^", "plus, minus, asterisk, slash, backslash, percent, equals, caret"),
    (".,:;!?", "dot, comma, colon, semicolon, exclamation mark, question mark"),
    ("\"'`~_", "double quote, single quote, backtick, tilde, underscore"),
    ("&|#$@", "ampersand, vertical bar, number sign, dollar sign, at sign"),
  )
  expect symbols.char_list().map(c => full_name(c).join(" ")).join(", ") == expected
}

test "no two symbols sound the same in full" {
  chars = List.filled_by(0x3000, code => Char.of(u32(code)) else panic("not a character"))
  symbols = chars.filter(c => class_of(c) == :symbol)
  expect Set.of(symbols.map(c => sound_of(full_name(c)))).size == symbols.size
}
