import ./generated
import ./helpers { clause, long_strings, say }
import ./lines { split_lines }
import ./model

test "words are counted against the reading with no clauses" {
  clauses = [clause("( )", :silence), clause("?", :silence), clause("=", say("is set to"))]
  review = Review(split_lines("a = f()\nb\na = f"), clauses)
  expect (review.full_count, review.spoken_count, review.percent_saved()) == (11, 11, 0)
  expect review.usage().keys() == [2, 0]
  expect review.usage().values() == [Usage { times: 2, saved: -4 }, Usage { times: 2, saved: 4 }]
  expect (review.twins().keys(), review.twins().values()) == ([0, 2], [2, 0])
}

test "a clause applies once to a long string, however its symbols split it" {
  review = Review(split_lines("'a b c d, e.f g'\n'a b c d' 'a b c'"), [long_strings(:shorten)])
  expect review.usage().values() == [Usage { times: 2, saved: 4 }]
}

expect Review([], []).percent_saved() == 0
expect Review(split_lines("a("), [clause("(", :silence)]).percent_saved() == 66

test "the clauses' savings add up to the total" (seed: u64) {
  (code, clauses) = generated.sample(seed)
  sample = split_lines(code)
  review = Review(sample, clauses)
  expect review.usage().values().sum(usage => usage.saved) == review.saved()
  expect review.full_count == Review(sample, []).spoken_count
}

test "each line of a set points to the first line that's written differently" (seed: u64) {
  (code, clauses) = generated.sample(seed)
  var expected = Map<Int, Int>()
  for set in model.sound_alikes(code, clauses) {
    for written in set {
      twin = set.filter(other => other != written)[0].numbers[0]
      for number in written.numbers { expected[number - 1] = twin - 1 }
    }
  }

  expect Review(split_lines(code), clauses).twins() == expected
}
