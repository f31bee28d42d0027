import ./clauses { Effect }
import ./examples { starter_clauses }
import ./generated
import ./helpers { capitals, clause, heard, indentation, long_strings, say }
import ./lines { split_lines }
import ./model

test "words are counted against the reading with no clauses" {
  clauses = [clause("( )", :silence), clause("?", :silence), clause("=", say("is set to"))]
  review = Review(split_lines("a = f()\nb\na = f"), clauses)
  expect (review.full_count, review.spoken_count, review.percent_saved()) == (11, 11, 0)
  expect review.usage().keys() == [2, 0]
  expect review.usage().values() == [Usage { times: 2, saved: -4 }, Usage { times: 2, saved: 4 }]
  expect (review.twins().keys(), review.twins().values()) == ([0, 2], [2, 0])
}

test "a clause applies once to a long string, however its symbols split it" {
  review = Review(split_lines("'a b c d, e.f g'\n'a b c d' 'a b c'"), [long_strings(:shorten)])
  expect review.usage().values() == [Usage { times: 2, saved: 4 }]
}

expect Review([], []).percent_saved() == 0
expect Review(split_lines("a("), [clause("(", :silence)]).percent_saved() == 66

test "the clauses' savings add up to the total" (seed: u64) {
  (code, clauses) = generated.sample(seed)
  sample = split_lines(code)
  review = Review(sample, clauses)
  expect review.usage().values().sum(usage => usage.saved) == review.saved()
  expect review.full_count == Review(sample, []).spoken_count
}

test "each line of a set points to the first line that's written differently" (seed: u64) {
  (code, clauses) = generated.sample(seed)
  var expected = Map<Int, Int>()
  for set in model.sound_alikes(code, clauses) {
    for written in set {
      twin = set.filter(other => other != written)[0].numbers[0]
      for number in written.numbers { expected[number - 1] = twin - 1 }
    }
  }

  expect Review(split_lines(code), clauses).twins() == expected
}

test "with the starters, she hears that a block has ended" {
  starters = starter_clauses().clauses
  expect heard("if dry_run:\n    log(plan)\nwipe(disk)", starters)
    == ("if dry run colon | 4 spaces log plan | no indent wipe disk", 9, 12)
  expect heard("if dry_run:\n    log(plan)\n    wipe(disk)", starters)
    == ("if dry run colon | 4 spaces log plan | wipe disk", 11, 10)
}

test "a return to the margin is the line's indentation, past any blank lines" {
  code = "a\n  b\n\nc\nd"
  expect heard(code, []) == ("a | 2 spaces b |  | no indent c | d", 0, 8)
  expect heard(code, [indentation(:shorten)]) == ("a | 2 b |  | 0 c | d", 2, 6)
  expect heard(code, [Clause { ..indentation(say("out")), depth: each(:shallower, :flush) }])
    == ("a | 2 spaces b |  | out c | d", 1, 7)
}

test "a line of nothing but blanks counts as the line above, and an empty one doesn't" {
  starters = starter_clauses().clauses
  code = "for job in jobs:\n    if job.ok:\n        run(job)\n    \n        log(job)"
  expect heard(code, starters)
    == (
      "for job in jobs colon | 4 spaces if job dot ok colon | 8 spaces run job | 4 spaces | 8 spaces log job",
      8,
      22,
    )
  expect heard("    a\n\n    b", starters).0 == "4 spaces a |  | b"
  expect heard("a\n  \nb", []).0 == "a | 2 spaces | no indent b"
  expect heard("x = 1\n    \ny = 2", []).0 == "x equals 1 | 4 spaces | no indent y equals 2"
  expect heard("x = 1\n    \ny = 2", [indentation(:silence)])
    == ("x equals 1 |  | y equals 2", 4, 6)
}

test "only a clause for indentation changes “no indent”" {
  expect heard("  a\na", [indentation(:silence)]) == ("a | a", 4, 2)
  expect heard(each("  a\n}", "  a\nEnd"), [
    Clause { ..clause("} End", :silence), previous: :edge },
  ]).0 == "2 spaces a | no indent"
  expect heard("  a\nB", [capitals(:silence)]).0 == "2 spaces a | no indent b"
}

test "“no indent” is inside quotes if the line break before it is" {
  clauses = [Clause { ..indentation(:silence), quoting: :inside }]
  expect heard("s = `\n  a\nb`;", clauses) == ("s equals backtick | a | b backtick semicolon", 4, 7)
  expect heard("`\n  a\n`", clauses).0 == "backtick | a | backtick"
  expect heard("`\n  a`\nb", clauses).0 == "backtick | a backtick | no indent b"
}

test "a backtick in a comment doesn't turn the quotes inside out" {
  (start, words) = each(("//", "slash slash"), ("#", "number sign"))
  expect heard("{start} press ` to open\nf(a);\ns = `(x)`;", starter_clauses().clauses)
    == (
      "{words} press backtick to open | f a | s equals backtick left paren x right paren backtick",
      6,
      17,
    )
}

test "a quoted `//` or a private name starts no comment, and a comment's own quotes still pair" {
  starters = starter_clauses().clauses
  expect heard("this.#t = f(\"//\", `\n(x)\n`);", starters).0
    .contains("| left paren x right paren |")
  expect heard("# use `f(x)` here", starters).0
    == "number sign use backtick f left paren x right paren backtick here"
}
