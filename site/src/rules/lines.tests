fn in_full(code: Str) -> Text {
  split_lines(code)[0].tokens.flat_map(token => token.words).join(" ")
}

expect in_full("f(x) >= 10;") == "f left paren x right paren greater than equals 10 semicolon"
expect in_full("parseHTTPHeader") == "parse all caps http cap header"
expect in_full("MAX_URLs2") == "all caps max underscore all caps url s 2"
expect in_full("Größe\u{200b}名前") == "cap größe zero width space 名前"

test "a byte order mark is spoken like any other symbol, even at the start of the code" {
  expect in_full("\u{feff}#!") == "symbol feff number sign exclamation mark"
}

test "a lone space is a pause, and all other blanks are counted" {
  expect in_full("\t  a b  c ") == "tab 2 spaces a b 2 spaces c space"
  expect in_full(" a\tb") == "space a tab b"
  expect in_full(`"a b, "`) == "double quote a b comma space double quote"
}

test "indentation is compared with the last line that isn't blank" {
  lines = split_lines("a\r\n    b\n\n    c\n  \td\n  e\n")
  expect lines.map(line => line.indent_width) == [0, 4, 0, 4, 4, 2]
  expect lines.map(line => line.step) == [:same, :deeper, :shallower, :same, :respelled, :shallower]
}

test "quotes carry over to the next line" {
  tokens = split_lines("é = `a\r\nb`;")[1].tokens
  expect tokens.map(token => token.is_quoted) == [true, false, false]
}

test "the tokens spell out the whole line" (code: Text) {
  for line in split_lines(code) {
    expect line.tokens.map(token => token.written).join("") == line.written
  }
}
