import ./helpers { capitals, clause, heard, indentation, read_all, say }

test "with the starters, she hears that a block has ended" {
  starters = starter_clauses().clauses
  expect heard("if dry_run:\n    log(plan)\nwipe(disk)", starters)
    == ("if dry run colon | 4 spaces log plan | no indent wipe disk", 9, 12)
  expect heard("if dry_run:\n    log(plan)\n    wipe(disk)", starters)
    == ("if dry run colon | 4 spaces log plan | wipe disk", 11, 10)
}

test "a return to the margin is the line's indentation, past any blank lines" {
  code = "a\n  b\n\nc\nd"
  expect heard(code, []) == ("a | 2 spaces b |  | no indent c | d", 0, 8)
  expect heard(code, [indentation(:shorten)]) == ("a | 2 b |  | 0 c | d", 2, 6)
  expect heard(code, [Clause { ..indentation(say("out")), depth: each(:shallower, :flush) }])
    == ("a | 2 spaces b |  | out c | d", 1, 7)
}

test "a line of nothing but blanks counts as the line above, and an empty one doesn't" {
  starters = starter_clauses().clauses
  code = "for job in jobs:\n    if job.ok:\n        run(job)\n    \n        log(job)"
  expect heard(code, starters)
    == (
      "for job in jobs colon | 4 spaces if job dot ok colon | 8 spaces run job | 4 spaces | 8 spaces log job",
      8,
      22,
    )
  expect heard("    a\n\n    b", starters).0 == "4 spaces a |  | b"
  expect heard("a\n  \nb", []).0 == "a | 2 spaces | no indent b"
  expect heard("x = 1\n    \ny = 2", []).0 == "x equals 1 | 4 spaces | no indent y equals 2"
  expect heard("x = 1\n    \ny = 2", [indentation(:silence)])
    == ("x equals 1 |  | y equals 2", 4, 6)
}

test "only a clause for indentation changes “no indent”" {
  expect heard("  a\na", [indentation(:silence)]) == ("a | a", 4, 2)
  expect heard(each("  a\n}", "  a\nEnd"), [
    Clause { ..clause("} End", :silence), previous: :edge },
  ]).0 == "2 spaces a | no indent"
  expect heard("  a\nB", [capitals(:silence)]).0 == "2 spaces a | no indent b"
}

test "“no indent” is inside quotes if the line break before it is" {
  clauses = [Clause { ..indentation(:silence), quoting: :inside }]
  expect heard("s = `\n  a\nb`;", clauses) == ("s equals backtick | a | b backtick semicolon", 4, 7)
  expect heard("`\n  a\n`", clauses).0 == "backtick | a | backtick"
  expect heard("`\n  a`\nb", clauses).0 == "backtick | a backtick | no indent b"
}

// This goes by the words alone, as she has to.
test "in every short run of lines, the last indentation that she has heard is the line's own" {
  clauses = each(List<Clause>(), starter_clauses().clauses)
  indents: List<(Text, Text)> = [
    ("", "no indent"), ("  ", "2 spaces"), ("    ", "4 spaces"), ("\t", "tab"),
  ]
  lines = indents.flat_map(((blanks, said)) => ["", "a", ";"].map(it => ("{blanks}{it}", said)))
  var runs: List<List<(Text, Text)>> = [[]]
  for _ in 0..4 { runs = runs.flat_map(run => lines.map(line => run + [line])) }

  for run in runs {
    var last_heard = "no indent"
    for at, reading in read_all(run.map(((text, _)) => "{text}\n").join(""), clauses) {
      words = reading.words().join(" ")
      if indents.first_where(((_, said)) => words.starts_with(said)) is some((_, said)) {
        last_heard = said
      }

      if not reading.written.is_empty() { expect (run, last_heard) == (run, run[at].1) }
    }
  }
}
