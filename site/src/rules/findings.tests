import ./clashes { find_clashes }
import ./clauses { Clause }
import ./generated
import ./helpers { clause, read_all }

fn findings(code: Str, clauses: [Clause]) -> List<Finding> {
  readings = read_all(code, clauses)
  find_clashes(readings).map(clash => explain(clash, readings))
}

fn Spelling.marked_text(self) -> Text {
  var text = ""
  for at, piece in @reading.pieces {
    if @marked.has(at) { text += piece.written() }
  }

  text
}

test "a silent symbol that has only moved is a difference" {
  [finding] = findings("(a+b)*c\na+(b*c)", [clause("( )", :silence)]) else panic("not one")
  expect finding.clauses == [0]
  expect finding.spellings.map(spelling => spelling.marked_text()) == ["()", "()"]
}

test "the findings agree with comparing every pair of lines" (seed: u64) {
  (code, clauses) = generated.sample(seed)
  (readings, plain, found) = (read_all(code, clauses), read_all(code, []), findings(code, clauses))
  for a, first in readings {
    for b, second in readings[..a] {
      if first.written == second.written { continue }
      finding =
        found.first_where(it => [a, b].all(line => it.spellings.any(one => one.lines.has(line))))
      expect (finding is not none) == (first.sound() == second.sound())
      if finding is some(it) and plain[a].sound() != plain[b].sound() {
        expect not it.clauses.is_empty()
      }
    }
  }
}
