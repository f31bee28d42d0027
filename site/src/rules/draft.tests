test "a clause is unchanged by opening it in the form and saving it" (choices: Draft) {
  filled = Draft {
    ..choices,
    snippets: "( ab",
    words: "is not",
    columns: "3",
    previous: NeighborDraft { ..choices.previous, snippets: "= +" },
    next: NeighborDraft { ..choices.next, snippets: "x" },
  }

  reopened = Draft.from(filled.clause())
  expect reopened.clause() == filled.clause()
  expect (reopened.target, reopened.effect, reopened.depth)
    == (filled.target, filled.effect, filled.depth)
  expect (reopened.previous.choice, reopened.next.choice)
    == (filled.previous.choice, filled.next.choice)
}

test "a field is only required if its choice needs it" {
  (whole, blank) = (Draft { target: :spaces, effect: :silence }, NeighborDraft { choice: :written })
  expect whole.clause() == Clause { target: :spaces, effect: :silence }
  expect Draft { ..whole, target: :written, snippets: " " }.clause() fails :snippets
  expect Draft { ..whole, effect: :rename, words: "!" }.clause() fails :words
  expect Draft { ..whole, previous: blank }.clause() fails :previous
  expect Draft { ..whole, next: blank }.clause() fails :next
  expect Draft { ..whole, depth: :at_least, columns: each("", "0", "2.5") }.clause() fails :columns
}
