import ./lines { split_lines }

fn in_full(code: Str) -> Text {
  split_lines(code)[0].tokens.flat_map(token => token.words).join(" ")
}

expect in_full("f(x) >= 10;") == "f left paren x right paren greater than equals 10 semicolon"
expect in_full("parseHTTPHeader") == "parse all caps http cap header"
expect in_full("MAX_URLs2") == "all caps max underscore all caps url s 2"
expect in_full("Größe\u{200b}名前") == "cap größe zero width space 名前"

fn name_parts(name: Str) -> List<Text> {
  split_lines(name)[0].tokens.filter(token => token.kind == :name).map(token => token.written)
}

// Which scripts have capitals is found from Unicode's tables, and not from the code's list.
test "before each letter of any script, the last capital begins a word just if it could" {
  set_time_limit(120s)
  chars = List.filled_by(0x32000, code => Char.of(code)).filter_map(it => it)
  with_capitals = Set.of(chars.filter(unicode.is_upper).map(unicode.script))
  for c in chars {
    is_letter = unicode.category(c).label is "Ll" | "Lt" | "Lm" | "Lo"
    if not is_letter or unicode.is_default_ignorable(c) or c == 's' { continue }
    is_caseless = not with_capitals.has(unicode.script(c)) or c is 'ー' | 'ｰ'
    expect name_parts("AB{c}") == if is_caseless { ["AB", "{c}"] } else { ["A", "B{c}"] }
    expect name_parts("A{c}") == ["A{c}"]
  }
}

test "an accent isn't taken for the letter after the capitals" {
  expect name_parts("CAFE\u{301}店") == ["CAFE\u{301}", "店"]
  expect name_parts("CAFE\u{301}") == ["CAF", "E\u{301}"]
  expect name_parts("CAFE\u{301}s") == ["CAF", "E\u{301}s"]
}

test "a lone space is a pause, and all other blanks are counted" {
  expect in_full("\t  a b  c ") == "tab 2 spaces a b 2 spaces c space"
  expect in_full(" a\tb") == "space a tab b"
  expect in_full(`"a b, "`) == "double quote a b comma space double quote"
}

test "the tokens spell out the whole line" (code: Text) {
  for line in split_lines(code) {
    expect line.tokens.map(token => token.written).join("") == line.written
  }
}

// This goes by Unicode's categories, and not by `class_of`, which the claims share with the code.
test "a name is letters with their accents, a number is digits, and all else is a symbol" {
  chars = "aAéÉǅʰ名Ⅷ4٣３²=_＿☃Ⓐ€«( \u{a0}\u{301}\u{338}\u{93e}\u{488}\u{20d7}\u{20e3}".char_list()
  for first in chars {
    for line in chars.flat_map(second => chars.map(third => [first, second, third])) {
      var expected = ""
      for c in line {
        category = unicode.category(c).label
        is_accent = category is "Mn" | "Mc" and c != '\u{20d7}' and expected.ends_with("n")
        expected += match category {
          _ if is_accent or category.starts_with("L") or category == "Nl" => "n"
          "Nd" => "9"
          else => if c == ' ' { " " } else { "#" }
        }
      }

      found = split_lines(Text.from_chars(line))[0].tokens.map(token => {
        letter = match token.kind {
          :name | :capital => "n"
          :number => "9"
          :spaces | :indent => " "
          :symbol(_) => "#"
        }

        letter.repeat(token.written.char_count())
      })

      expect (line, found.join("")) == (line, expected)
    }
  }
}
