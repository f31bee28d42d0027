import ./findings { explain }
import ./generated
import ./helpers { clause }
import ./lines { split_lines }
import ./sentences { clause_sentence }

fn suggested(code: Str, clauses: [Clause]) -> List<Text> {
  (lines, book) = (split_lines(code), Rulebook(clauses))
  now = Review(lines, clauses)
  spellings = explain(now.clashes[0], now.readings).spellings
  suggest_repairs(spellings[0], spellings[1], book, lines, now).map(it => {
    "{it.cost}: {if it.clause.is_on { clause_sentence(it.clause) } else { "off {it.clause.id}" }}"
  })
}

test "a narrow exception comes before turning the clause off" {
  expect suggested("x = !a\nx = a\nf!\ng!", [clause("!", :silence)])
    == ["2: Speak exclamation mark in full, after equals.", "6: off 1"]
}

test "a space that was only a pause can be spoken" {
  expect suggested("rm /tmp\nrm / tmp", [])[0] == "1: Speak spaces in full, after slash."
}

test "a return to the margin is repaired like any other indentation" {
  clauses = [Clause { target: :indentation, effect: :silence }]
  expect suggested("  a\na", clauses)
    == ["2: Speak indentation in full, on a line indented by at least 2 columns.", "4: off 1"]
  expect suggested("  b\n  a\na", clauses)
    == ["2: Speak indentation in full, on a line that isn't indented.", "6: off 1"]
}

test "a repair isn't offered if it would make other lines sound alike" {
  expect suggested("a+\na\na plus", [clause("+", :silence)]).is_empty()
}

expect suggested("a\u{c}\na", [clause("\u{c}", :silence)]) == ["2: off 1"]
expect suggested("sum\nsome", []).is_empty()

test "a repair mends its lines, at the cost that it says" (seed: u64) {
  (code, clauses) = generated.sample(seed)
  (lines, book) = (split_lines(code), Rulebook(clauses))
  now = Review(lines, book.clauses)
  spellings = explain(now.clashes.first() else return, now.readings).spellings
  for repair in suggest_repairs(spellings[0], spellings[1], book, lines, now) {
    then = Review(lines, book.with_clause(repair.clause).clauses)
    expect then.readings[spellings[0].lines[0]].sound()
      != then.readings[spellings[1].lines[0]].sound()
    expect now.saved() - then.saved() == repair.cost
  }
}
