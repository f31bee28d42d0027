import ./findings { explain }
import ./helpers { capitals, clause, indentation, long_strings, say, snippets, spaces }

test "a clause is described with no symbols" {
  expect clause_sentence(clause("=> -> plus", say("to")))
    == "Say “to” for equals greater than, minus greater than or “plus”."
  narrow = Clause {
    ..clause(";", :silence),
    previous: :written(snippets(")")),
    next: :edge,
    depth: :at_least(4),
    quoting: :outside,
  }

  expect clause_sentence(narrow)
    == "Silence semicolon, after right paren, at the end of a line, "
      + "on a line indented by at least 4 columns, outside quotes."
}

test "a clause for long strings says what's kept" {
  expect clause_sentence(long_strings(:silence)) == "Silence long strings after three words."
  expect clause_sentence(Clause { ..long_strings(say("etc")), depth: :indented })
    == "Say “etc” for long strings after three words, on an indented line."
}

test "each condition has a phrase of its own" {
  depths: List<Depth> = [:any_depth, :flush, :indented, :at_least(1), :same, :deeper, :shallower]
  expect Set.of(depths.map(depth_phrase)).size == depths.size
  expect depth_phrase(:deeper) == "on a line indented more than the one above"
  sides = [Neighbor.anything, :edge, :name, :number, :symbol, :space, :no_space]
  expect Set.of(sides.map(it => neighbor_phrase(it, "after", "start"))).size == sides.size
}

test "the summary says when clauses add words" {
  review = Review(split_lines("a = b"), [clause("=", say("is now"))])
  expect summary(review) == "1 word added, 4 spoken. No lines sound alike."
  expect usage_sentence(review.usage()[0]) == "Applies 1 time and adds 1 word."
}

fn difference(code: Str, also: [Clause] = []) -> Text {
  review = Review(split_lines(code), [clause("( ) [ ] !", :silence)] + also)
  spellings = explain(review.clashes[0], review.readings).spellings
  difference_sentence(spellings[0], spellings[1])
}

test "a difference is spelled out in words" {
  expect difference("!a\na") == "Line 1 has “exclamation mark” where line 2 has nothing."
  expect difference("a-b\na -b") == "Line 2 has a space where line 1 has nothing."
  expect difference("!a\na!") == "Lines 1 and 2 have “exclamation mark” in different places."
  expect difference("a()\na[")
    == "Line 1 has “left paren right paren”, but line 2 has “left bracket”."
}

test "different things that sound the same are spelled, and aren't said to have moved" {
  expect difference("a + b\na plus b") == "Line 1 has “plus”, but line 2 has “p l u s”."
  expect difference("sum\nsome") == "Line 1 has “s u m”, but line 2 has “s o m e”."
  expect difference("K\n\u{212a}") == "Line 1 has “cap k”, but line 2 has “character 212a”."
}

test "a return to the margin is named in a difference, though nothing is written for it" {
  silence = indentation(:silence)
  expect difference("  a\na", also: [silence])
    == "Line 1 has “2 spaces”, but line 2 has “no indent”."
  expect difference("  x\n!a\na!", also: [silence])
    == "Line 2 has “no indent exclamation mark”, but line 3 has “exclamation mark”."
  expect difference("  x\n+\nno indent+")
    == "Line 2 has “no indent”, but line 3 has “n o space i n d e n t”."
}

// Whether deleting some of the whole's characters leaves the part.
fn is_within(part: Str, whole: Str) -> Bool {
  var rest = part
  for c in whole.chars { rest = rest.strip_prefix("{c}") else rest }
  rest.is_empty()
}

fn sound_of_phrase(phrase: Str) -> Text {
  words = phrase.replace("“", "").replace("”", "").replace(".", "")
  sound_of(words.words().list().map(word => "{word}"))
}

fn is_true_and_audible(sentence: Str, first: Str, second: Str) -> Bool {
  if sentence.ends_with("line 1 has nothing.") { return is_within(first, second) }
  if sentence.ends_with("line 2 has nothing.") { return is_within(second, first) }
  if sentence.ends_with("in different places.") {
    return first.char_list().sorted() == second.char_list().sorted()
  }

  (one, some(other)) =
    sentence["Line 1 has ".size..].cut_text(", but line 2 has ") else return false
  sound_of_phrase(one) != sound_of_phrase(other)
}

test "for every pair of short lines that sound alike, the difference is true and can be heard" {
  set_time_limit(120s)
  clauses: List<Clause> = each(
    [],
    [clause("+ ++", :shorten), capitals(:silence)],
    [clause("+ ++", :silence), spaces(:silence)],
  )
  parts = "| |+|plus|space|4|for|k|K|\u{212a}|é|e\u{301}".split('|').list()
  lines = Set.of(parts.flat_map(a => parts.flat_map(b => parts.map(c => "({a}{b}{c}")))).keys()
  var wrong = List<Text>()
  for clash in Review(split_lines(lines.join("\n")), clauses).clashes {
    alike = clash.spellings.keys()
    for at, first in alike {
      for second in alike[..at] {
        review = Review(split_lines("{first}\n{second}"), clauses)
        spellings = explain(review.clashes[0], review.readings).spellings
        sentence = difference_sentence(spellings[0], spellings[1])
        if not is_true_and_audible(sentence, first, second) {
          wrong.push("{first} | {second}: {sentence}")
        }
      }
    }
  }

  expect wrong == []
}

expect lines_phrase([2]) == "Line 3" and lines_phrase([2, 4, 8]) == "Lines 3, 5 and 9"
