import ./examples { Example, starter_clauses }
import ./generated
import ./helpers { numbers_in }
import ./hidden { find_hidden }
import ./lines { split_lines }
import ./model { Written }

expect write_report(Review([], []), [], [], none) == "There's no code to read yet.\n"

fn read_back(code: Str, clauses: [Clause]) -> List<Paragraph> {
  lines = split_lines(code)
  report = write_report(Review(lines, clauses), clauses, lines, find_hidden(code, clauses))
  report.split_text("\n\n").list().map(part => part.lines().map(row => "{row}"))
}

test "the report has each set, each of its lines and each clause responsible" (seed: u64) {
  (code, clauses) = generated.sample(seed)
  (sets, review) = (model.sound_alikes(code, clauses), Review(split_lines(code), clauses))
  reported = read_back(code, clauses).filter(rows => rows[0].starts_with("Lines "))
  expect reported.size == sets.size
  for at, set in sets {
    rows = reported[at]
    expect numbers_in(rows[0].cut(':').0) == set.map(written => written.numbers[0])
    expect set == rows[1..=set.size].map(row => {
      (numbers, some(text)) = row.cut_text(": ") else panic("not a line")
      Written { text, numbers: numbers_in(numbers) }
    })

    // Each spelling after the first has a row for its difference, and then come the causes.
    (listed, blamed) = (rows[2 * set.size..], explain(review.clashes[at], review.readings).clauses)
    expect listed.flat_map(row => numbers_in(row.cut(':').0)) == blamed.map(clause => clause + 1)
    expect (listed == [no_clause_sentence]) == blamed.is_empty()
  }
}

test "the report has the plain reader's words for each line, and its totals" (seed: u64) {
  (code, clauses) = generated.sample(seed)
  wordings = model.read_aloud(code, clauses).map(line => line.flat_map(said => said.words))
  spoken_count = wordings.flatten().size
  saved = model.read_aloud(code, []).flatten().sum(said => said.words.size) - spoken_count

  report = read_back(code, clauses)
  expect numbers_in(report[0][0])[..2] == [saved.abs(), spoken_count]
  expect report[0][0].contains(if saved < 0 { "added" } else { "saved" })
  expect report[report.size - 1][1..]
    == List.filled_by(wordings.size, at => "Line {at + 1}: {wording(wordings[at])}")
}

test "the report has the total of hidden slips, and each kind with its count and clauses" {
  report = read_back(Example.javascript.code, starter_clauses().clauses)
  expect report[0] == ["56 words saved, 69 spoken. 2 sets of lines sound alike."]
  expect report[3] == ["45 hidden slips, of 9 kinds."] and report[13][0] == "Clauses"
  expect report[4..13].map(
    rows => "{rows[0]}, {rows[1].cut('.').0}, {rows[5..].join("").cut(':').0}"
  )
    == [
      "Left paren left out: 7 slips, The first is on line 1, Clause 2 is responsible",
      "Left paren swapped for right paren: 7 slips, The first is on line 1, Clause 2 is responsible",
      "Right paren left out: 7 slips, The first is on line 1, Clause 2 is responsible",
      "Right paren swapped for left paren: 7 slips, The first is on line 1, Clause 2 is responsible",
      "Semicolon left out: 6 slips, The first is on line 2, Clause 1 is responsible",
      "Lost capitals: 4 slips, The first is on line 1, Clause 5 is responsible",
      "Left brace swapped for right brace: 3 slips, The first is on line 1, Clause 3 is responsible",
      "Right brace swapped for left brace: 3 slips, The first is on line 5, Clause 3 is responsible",
      "Underscore left out: 1 slip, The first is on line 10, Clause 6 is responsible",
    ]
}
