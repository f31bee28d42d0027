import ./clashes { find_clashes }
import ./clauses { Clause }
import ./generated
import ./helpers { clause, read_all, say }

fn findings(code: Str, clauses: [Clause]) -> List<Finding> {
  readings = read_all(code, clauses)
  find_clashes(readings).map(clash => explain(clash, readings))
}

fn blamed(code: Str, clauses: [Clause]) -> List<List<Int>> {
  findings(code, clauses).map(finding => finding.clauses)
}

fn Spelling.marked_text(self) -> Text {
  var text = ""
  for at, piece in @reading.pieces {
    if @marked.has(at) { text += piece.written() }
  }

  text
}

test "a clause that treats both lines alike isn't blamed" {
  clauses = [clause(";", :silence), clause("== ===", say("is")), clause("( ) [ ]", :silence)]
  expect blamed("a == b;\na === b;", clauses) == [[1]]
  expect blamed("f(;)\nf[;]", clauses) == [[2]]
}

test "clauses that hide a difference between them are all blamed" {
  clauses = [Clause { target: :capitals, effect: :silence }, clause("_", :silence)]
  expect blamed("userId\nuser_id", clauses) == [[0, 1]]
}

test "a silent symbol that has only moved is a difference" {
  [finding] = findings("(a+b)*c\na+(b*c)", [clause("( )", :silence)]) else panic("not one")
  expect finding.clauses == [0]
  expect finding.spellings.map(spelling => spelling.marked_text()) == ["()", "()"]
}

test "a clause is blamed even if it only matters between the second spelling and the third" {
  clauses = [clause(";", :silence), Clause { ..clause(";", :silence), previous: :space }]
  expect blamed("a;\na ;\na", clauses) == [[0, 1]]
}

test "the right clause is blamed where words run together" {
  clauses = [clause("_", :silence), clause(";", :silence)]
  expect blamed(each("file_name;\nfilename;", "file_name\nfilename_"), clauses) == [[0]]
}

test "a clause that leaves the words as they were isn't blamed" {
  expect blamed("a + b;\na plus b", [clause("+", :in_full), clause(";", :silence)]) == [[1]]
}

expect blamed("a -b\na- b", [clause("-", :silence)]) == [[]]

test "the findings agree with comparing every pair of lines" (seed: u64) {
  (code, clauses) = generated.sample(seed)
  (readings, plain, found) = (read_all(code, clauses), read_all(code, []), findings(code, clauses))
  for a, first in readings {
    for b, second in readings[..a] {
      if first.written == second.written { continue }
      finding =
        found.first_where(it => [a, b].all(line => it.spellings.any(one => one.lines.has(line))))
      expect (finding is not none) == (first.sound() == second.sound())
      if finding is some(it) and plain[a].sound() != plain[b].sound() {
        expect not it.clauses.is_empty()
      }
    }
  }
}
