import random

// Any line may have been changed, so its surroundings are found with something else in its place.
fn expect_lines_as_in_code(texts: [Text]) {
  for at, line in split_lines("{texts.join("\n")}\n") {
    var others: List<Text> = texts
    others[at] = " \"\"\" ` '"
    expect surroundings_of(split_lines(others.join("\n")))[at].line_with(texts[at]) == line
  }
}

test "a line is inside a quote only if it's closed, here or further down" {
  around = surroundings_of(split_lines("a = `\nb\n`"))
  expect around[1].line_with("c").tokens[0].is_quoted()
  expect around[2].line_with("c`").tokens[0].is_quoted()
  expect not around[2].line_with("c").tokens[0].is_quoted()
}

test "a lifetime isn't paired up, even after a backslash at the end of its line" {
  expect_lines_as_in_code(
    each(["&'a\\", "b\\", "'c"], ["'a\\", "b\\", "<'c"], ["'a\\", "b\\", "'c"])
  )
}

test "in every short run of marks, escapes and comments, a line is read as it is in its code" {
  set_time_limit(120s)
  parts: List<Text> = each(
    ["\\", "\"", "'", "'''", "\n"],
    ["\\\n", "\"", "`", "```", "\n"],
    ["\\\n", "'", "&", "a", "\n"],
    ["//", " ", "`", "a", "\n"],
  )
  var codes: List<Text> = [""]
  for _ in 0..6 {
    codes = codes.flat_map(code => parts.map(part => code + part))
  }

  for code in codes {
    expect_lines_as_in_code(code.split('\n').list().map(text => "{text}"))
  }
}

test "in longer runs too, where several marks are open at once" (seed: u64) {
  parts: List<Text> = [
    "\"", "'", "`", "\"\"\"", "'''", "```", "\\", "\\\n", "\n", "\n", " ", "\t", "&", "<", "a", "f",
    "//", "# ",
  ]
  var dice = random.new(seed)
  for _ in 0..50 {
    code = List.filled_by(24, _ => parts[dice.below(parts.size)]).join("")
    expect_lines_as_in_code(code.split('\n').list().map(text => "{text}"))
  }
}
