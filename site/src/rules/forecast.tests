import ./helpers { clause }
import ./lines { split_lines }

fn forecast(code: Str, clauses: [Clause], added: Clause) -> Forecast {
  lines = split_lines(code)
  foresee(added, Rulebook(clauses), lines, Review(lines, clauses))
}

test "only lines that can be told apart now get a warning" {
  found = forecast("a\na;\nb\nb;\n!b", [clause(";", :silence)], clause("!", :silence))
  expect found.warnings == ["Lines 3 and 5 would start to sound alike."]
}

test "warnings past the third are counted" {
  found = forecast("a\n!a\nb\n!b\nc\n!c\nd\n!d", [], clause("!", :silence))
  expect found.warnings[2..]
    == ["Lines 5 and 6 would start to sound alike.", "So would 1 more set."]
}

test "a clause that always loses is told so" {
  expect forecast("a == b", [clause("==", :shorten)], clause("=", :silence)).notes[..2]
    == ["Applies nowhere in this code.", "Wherever it matches, a longer or a later clause wins."]
}

test "a clause that's turned off is tried as if it were on" {
  off = Clause { ..clause(";", :silence), id: 1, is_on: false }
  expect forecast("a;", [off], off).notes[..2] == [
    "This clause is turned off. Here is what it does when it's on.",
    "Applies 1 time and saves 1 word.",
  ]
}
