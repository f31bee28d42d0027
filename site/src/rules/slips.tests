import ./generated
import ./lines { split_lines }
import ./model

// Returns each way that the code's last line can slip.
fn slipped(code: Str) -> List<Text> {
  lines = split_lines(code)
  written = lines[lines.size - 1].written.char_list()
  slips_in(lines, lines.size - 1).map(slip => slip.made_in(written))
}

test "a symbol that stands alone takes the blanks after it, or else those before it" {
  expect slipped("a  ?\t b") == ["a  b"]
  expect slipped("a \t?") == ["a"]
  expect slipped("  a\n  ? b") == ["  b"]
  expect slipped("  a\n  ?") == [""]
}

test "a symbol that something touches goes by itself" {
  expect slipped("a ?1") == ["a 1"]
  expect slipped("a? b") == ["a b"]
  expect slipped("a ?% b") == ["a % b", "a ? b"]
}

test "each symbol of a pair is swapped for the other, in quotes and comments too" {
  for pair in ["<>", "+-", "*/", "&|", "=!", ".,", ":;", "'\"", "()", "[]", "\{}"] {
    [a, b] = pair.char_list() else panic("not a pair")
    expect slipped("{a}") == ["", "{b}"] and slipped("{b}") == ["", "{a}"]
  }

  expect slipped("`<` # >")
    == ["<` # >", "`` # >", "`>` # >", "`< # >", "`<` >", "`<` #", "`<` # <"]
}

test "changes that give the same text count once" {
  expect slipped("a == b") == ["a = b", "a != b", "a =! b"]
  expect slipped("a ? ? ?") == ["a ? ?"]
  expect slipped("?  ? ? a") == ["? ? a", "?  ? a"]
}

test "one word of a name loses all its capitals" {
  expect slipped("parseHTTPHeader É")
    == ["parsehttpHeader É", "parseHTTPheader É", "parseHTTPHeader é"]
  expect slipped("ℝ").is_empty()
}

test "a line takes the indentation of the last that isn't blank, or the margin" {
  expect slipped("  a") == ["a"]
  expect slipped("\ta\n\nB") == ["b", "\tB"]
  expect slipped("\ta\n  \n\nB") == ["b", "  B"]
  expect slipped("\ta\n    b") == ["\tb"]
  expect slipped("  a\n  b").is_empty() and slipped("  a\n  ").is_empty()
  expect slipped("  a\n ") == ["  "]
}

test "the slips are those that the plain reader makes, in its order" (seed: u64) {
  (code, _) = generated.sample(seed)
  lines = split_lines(code)
  for at, line in lines {
    expect model.slips(code, at) == slips_in(lines, at).map(slip => model.Slipped {
      line: slip.line,
      column: slip.column,
      kind: slip.kind,
      text: slip.made_in(line.written.char_list()),
    })
  }
}
