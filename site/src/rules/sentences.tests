import ./findings { explain }
import ./helpers { clause, say, snippets }

test "a clause is described with no symbols" {
  expect clause_sentence(clause("=> -> plus", say("to")))
    == "Say “to” for equals greater than, minus greater than or “plus”."
  narrow = Clause {
    ..clause(";", :silence),
    previous: :written(snippets(")")),
    next: :edge,
    depth: :at_least(4),
    quoting: :outside,
  }

  expect clause_sentence(narrow)
    == "Silence semicolon, after right paren, at the end of a line, "
      + "on a line indented by at least 4 columns, outside quotes."
}

test "each condition has a phrase of its own" {
  depths: List<Depth> = [:any_depth, :flush, :indented, :at_least(1), :same, :deeper, :shallower]
  expect Set.of(depths.map(depth_phrase)).size == depths.size
  expect depth_phrase(:deeper) == "on a line indented more than the one above"
  sides = [Neighbor.anything, :edge, :name, :number, :symbol, :space, :no_space]
  expect Set.of(sides.map(it => neighbor_phrase(it, "after", "start"))).size == sides.size
}

test "the summary says when clauses add words" {
  review = Review(split_lines("a = b"), [clause("=", say("is now"))])
  expect summary(review) == "1 word added, 4 spoken. No lines sound alike."
  expect usage_sentence(review.usage()[0]) == "Applies 1 time and adds 1 word."
}

fn difference(code: Str) -> Text {
  review = Review(split_lines(code), [clause("( ) [ ] !", :silence)])
  spellings = explain(review.clashes[0], review.readings).spellings
  difference_sentence(spellings[0], spellings[1])
}

test "a difference is spelled out in words" {
  expect difference("!a\na") == "Line 1 has “exclamation mark” where line 2 has nothing."
  expect difference("a-b\na -b") == "Line 2 has a space where line 1 has nothing."
  expect difference("!a\na!") == "Lines 1 and 2 have “exclamation mark” in different places."
  expect difference("a()\na[")
    == "Line 1 has “left paren right paren”, but line 2 has “left bracket”."
}

test "different things that sound the same are spelled, and aren't said to have moved" {
  expect difference("a + b\na plus b") == "Line 1 has “plus”, but line 2 has “p l u s”."
  expect difference("sum\nsome") == "Line 1 has “s u m”, but line 2 has “s o m e”."
  expect difference("K\n\u{212a}") == "Line 1 has “cap k”, but line 2 has “character 212a”."
}

expect lines_phrase([2]) == "Line 3" and lines_phrase([2, 4, 8]) == "Lines 3, 5 and 9"
