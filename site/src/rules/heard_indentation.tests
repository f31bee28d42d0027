import ./helpers { read_all }

// This goes by the words alone, as she has to.
test "in every short run of lines, the last indentation that she has heard is the line's own" {
  clauses = each(List<Clause>(), starter_clauses().clauses)
  indents: List<(Text, Text)> = [
    ("", "no indent"), ("  ", "2 spaces"), ("    ", "4 spaces"), ("\t", "tab"),
  ]
  lines = indents.flat_map(((blanks, said)) => ["", "a", ";"].map(it => ("{blanks}{it}", said)))
  var runs: List<List<(Text, Text)>> = [[]]
  for _ in 0..4 { runs = runs.flat_map(run => lines.map(line => run + [line])) }

  for run in runs {
    var last_heard = "no indent"
    for at, reading in read_all(run.map(((text, _)) => "{text}\n").join(""), clauses) {
      words = reading.words().join(" ")
      if indents.first_where(((_, said)) => words.starts_with(said)) is some((_, said)) {
        last_heard = said
      }

      if not reading.written.is_empty() { expect (run, last_heard) == (run, run[at].1) }
    }
  }
}
