import ./examples { starter_clauses }
import ./helpers { heard }

// Shows the code with a # for each character that's inside quotes.
fn masked(code: Str) -> Text {
  chars = code.char_list()
  enclosures = find_quoted(chars)
  Text.from_chars(List.filled_by(chars.size, at => if enclosures[at] == :unquoted {
    chars[at]
  } else {
    '#'
  }))
}

expect masked(`f("a,b", 'c') + ""`) == `f("###", '#') + ""`
expect masked(`"a\"b" + "c\\" + d`) == `"####" + "###" + d`
expect masked(`"it's" + 'say "hi"'`) == `"####" + '########'`

test "an apostrophe or a mark that's never closed opens nothing" {
  expect masked("// don't, won't") == "// don't, won't"
  expect masked("&'a str;\nx = 'b'") == "&'a str;\nx = '#'"
  expect masked("a ` b\nc") == "a ` b\nc"
  expect masked("f'a' + rb'c'") == "f'#' + rb'#'"
}

test "two of Rust's lifetimes don't make a string" {
  code = "fn first<'a>(items: &'a [Item]) -> Option<&'a Item>"
  expect masked(code) == code
}

test "a bit of code has the same quotes, whichever others share its line" {
  bits: List<(Text, Text)> = [
    ("f<'a>", "f<'a>"), ("x: &'a T", "x: &'a T"), ("&'static str", "&'static str"),
    ("c == 'x'", "c == '#'"), ("c<'z'", "c<'#'"), ("'a&'", "'##'"), ("s<'a b'", "s<'###'"),
    ("f<'a, 'b>(&'b T)", "f<'a, 'b>(&'b T)"), (`"a"`, `"#"`),
  ]
  for (a, b, c) in bits.flat_map(a => bits.flat_map(b => bits.map(c => (a, b, c)))) {
    expect masked("{a.0}, {b.0}, {c.0}") == "{a.1}, {b.1}, {c.1}"
  }
}

test "a long line of escaped JSON that was cut from its string doesn't take long" {
  code = `\"id\":1,`.repeat(50_000)
  expect find_quoted(code.char_list()).all(it => it == :unquoted)
}

// A search that grew with the square of the size would run out of steps.
test "no pattern of marks and escapes takes long" {
  parts: List<Text> = ["\\", "\"", "'", "`", "'''", "a", "\n", "//"]
  for pattern in parts.flat_map(a => parts.flat_map(b => parts.map(c => "{a}{b}{c}"))) {
    chars = pattern.repeat(20_000).char_list()
    expect find_quoted(chars).size == chars.size
  }
}

test "backticks and triple quotes go on over several lines" {
  expect masked("`a\nb`;") == "`###`;"
  expect masked("'''a\n'b'\n''';") == "'''######''';"
}

test "a comment's mark opens nothing if it has no partner in its line" {
  expect masked("a // `b` `c\n`d\ne`") == "a // `#` `c\n`###`"
  expect masked("// '''\n'''a\nb'''") == "// '''\n'''###'''"
  expect masked("// \"a\\\n\"b\\\nc\"") == "// \"a\\\n\"####\""
}

test "a string can close after a `//` of its own, and another can open there" {
  expect masked("`\nhttp://a` + `\n`") == "`#########` + `#`"
}

test "a backtick in a comment doesn't turn the quotes inside out" {
  (start, words) = each(("//", "slash slash"), ("#", "number sign"))
  expect heard("{start} press ` to open\nf(a);\ns = `(x)`;", starter_clauses().clauses)
    == (
      "{words} press backtick to open | f a | s equals backtick left paren x right paren backtick",
      6,
      17,
    )
}

test "a quoted `//` or a private name starts no comment, and a comment's own quotes still pair" {
  starters = starter_clauses().clauses
  expect heard("this.#t = f(\"//\", `\n(x)\n`);", starters).0
    .contains("| left paren x right paren |")
  expect heard("# use `f(x)` here", starters).0
    == "number sign use backtick f left paren x right paren backtick here"
}
