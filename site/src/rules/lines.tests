import ./helpers { heard }

test "indentation is compared with the last line that isn't blank" {
  lines = split_lines("a\r\n    b\n\n    c\n  \td\n  e\n")
  expect lines.map(line => line.indent_width) == [0, 4, 0, 4, 4, 2]
  expect lines.map(line => line.indentation_above) == ["", "", "    ", "    ", "    ", "  \t"]
  expect lines.map(line => line.step) == [:same, :deeper, :shallower, :same, :respelled, :shallower]
}

test "quotes carry over to the next line" {
  tokens = split_lines("é = `a\r\nb`;")[1].tokens
  expect tokens.map(token => token.is_quoted()) == [true, false, false]
}

test "a byte order mark is spoken like any other symbol, even at the start of the code" {
  expect heard("\u{feff}#!", []).0 == "symbol feff number sign exclamation mark"
}
