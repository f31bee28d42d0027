import ./helpers { Part, Recipe, clause, code_of, say }
import ./lines { split_lines }

test "words are counted against the reading with no clauses" {
  clauses = [clause("( )", :silence), clause("?", :silence), clause("=", say("is set to"))]
  review = Review(split_lines("a = f()\nb\na = f"), clauses)
  expect (review.full_count, review.spoken_count, review.percent_saved()) == (11, 11, 0)
  expect review.usage().keys() == [2, 0]
  expect review.usage().values() == [Usage { times: 2, saved: -4 }, Usage { times: 2, saved: 4 }]
  expect (review.twins().keys(), review.twins().values()) == ([0, 2], [2, 0])
}

expect Review([], []).percent_saved() == 0
expect Review(split_lines("a("), [clause("(", :silence)]).percent_saved() == 66

test "the clauses' savings add up to the total" (
  lines: [(Part, Part?, Part?, Part?)],
  recipes: [Recipe],
) {
  sample = split_lines(code_of(lines))
  review = Review(sample, recipes.map(recipe => recipe.clause()))
  expect review.usage().values().sum(usage => usage.saved) == review.saved()
  expect review.full_count == Review(sample, []).spoken_count
}
