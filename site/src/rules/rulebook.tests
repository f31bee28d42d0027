import ./helpers { clause }

fn Rulebook.ids(self) -> List<Int> { @clauses.map(it => it.id) }

test "clauses are added, replaced, moved and removed by id" {
  var book = Rulebook([clause("a", :silence), clause("b", :silence)])
  book.put(clause("c", :silence))
  book.put(Clause { ..book.clauses[1], is_on: false })
  book.move(1, 2)
  expect book.ids() == [2, 3, 1]
  expect book.clauses.map(it => it.is_on) == [false, true, true]
  book.remove(3)
  book.remove(3)
  expect book.ids() == [2, 1]
}

test "saved clauses are refused if two share an id" {
  saved = json.encode(Rulebook([clause("a", :silence), clause("b", :silence)]))
  expect json.try_decode<Rulebook>(saved)?.ids() == [1, 2]
  expect json.try_decode<Rulebook>(saved.replace(`"id":2`, each(`"id":1`, `"id":0`))) is none
}
