import random
import ./clauses { Depth, Neighbor }
import ./examples { starter_clauses }
import ./generated
import ./helpers { clause, heard, long_strings, read_all, say, snippets, spaces }
import ./lines { split_lines }
import ./reading { Piece, Reading }
import ./review { Review }

const message = `log("could not open the file for writing");`

// What's heard between the quote marks, if this text is put in some.
fn inside(text: Str, clauses: [Clause]) -> Text {
  words = heard("\"{text}\"", clauses).0.strip_prefix("double quote ") else panic("no opening mark")
  "{words.strip_suffix(" double quote") else panic("no closing mark")}"
}

test "Silence skips the words after the third, and a later clause speaks them in full" {
  expect heard(message, [long_strings(:silence)])
    == ("log left paren double quote could not open double quote right paren semicolon", 4, 13)
  expect heard(message, [long_strings(:silence), long_strings(:in_full)]) == heard(message, [])
  expect heard(message, []).2 == 17
  expect heard(message, [long_strings(:in_full), long_strings(:silence)]).2 == 13
}

test "Rename and Shorten speak once in their place" {
  expect heard(message, [long_strings(say("and so on"))])
    == (
      "log left paren double quote could not open and so on double quote right paren semicolon",
      1,
      16,
    )
  expect heard(message, starter_clauses().clauses + [long_strings(:shorten)])
    == ("log quote could not open more quote", 10, 7)
}

test "three words aren't long, and each string is counted by itself" {
  code = "\"one two three\"\nf(\"red green\", \"blue pink\")\n# one two three four"
  expect heard(code, [long_strings(:silence)]) == (heard(code, []).0, 0, 31)
  expect heard(`"a b c d""e f g h"`, [long_strings(:shorten)]).0
    == "double quote a b c more double quote double quote e f g more double quote"
  expect inside("a, b; c!?", [long_strings(:shorten)]) == inside("a, b; c!?", [])
}

test "a name's words and numbers count, and only the capitals and blanks before a word go with it" {
  expect heard("\"userId 42  Rows\"\n\"one two three four \"", [long_strings(:silence)])
    == (
      "double quote user cap id 42 double quote | double quote one two three space double quote",
      5,
      16,
    )
  expect inside("getUserByID", [long_strings(:shorten)]) == "get cap user cap by more"
}

test "each line of a docstring is counted afresh, and keeps its indentation" {
  code = "\"\"\"Return the first item\n    of the list or nothing\n\"\"\""
  marks = "double quote double quote double quote"
  (depth, ending) = each((Depth.any_depth, "more"), (Depth.indented, "item"))
  expect heard(code, [Clause { ..long_strings(:shorten), depth }]).0
    == "{marks} cap return the first {ending} | 4 spaces of the list more | no indent {marks}"
}

test "code that's taken for a string between backticks loses no words" {
  go = "sep := `\\`\nif user.admin && count > limit \{\nre := `x`"
  (code, count) = each((go, 31), ("```\nif user.admin and count > limit:\n```", 18))
  expect heard(code, [long_strings(:silence)]) == (heard(code, []).0, 0, count)
  expect Review(split_lines(code), [long_strings(:silence)]).usage().is_empty()
  expect read_all(go, [long_strings(:silence)])[1].words().join(" ")
    == "if user dot admin space ampersand ampersand space count space greater than space limit space left brace"
}

test "backticks on different lines keep their first and last lines whole, and other quotes don't" {
  code = "`one two three four`\n`one two three four\nfive six seven eight`\n"
    + "\"\"\"one two three four\nfive six seven eight\"\"\""
  marks = "double quote double quote double quote"
  lines: List<Text> = [
    "backtick one two three backtick",
    "backtick one two three four",
    "five six seven eight backtick",
    "{marks} one two three",
    "five six seven {marks}",
  ]
  expect heard(code, [long_strings(:silence)]) == (lines.join(" | "), 3, 33)
}

test "such backticks are still quotes to other clauses, and a string beside them is still shortened" {
  clauses = [long_strings(:shorten), Clause { ..clause("d", say("in")), quoting: :inside }]
  expect heard("'a b c d' `a b c d\n'a b c d'` `a b c d` d", clauses).0
    == "single quote a b c more single quote backtick a b c in"
      + " | single quote a b c in single quote backtick backtick a b c more backtick d"
}

test "the symbols among the skipped words are still read, and Rename and Shorten still speak once" {
  expect inside("a b c d, e!", [long_strings(:silence)]) == "a b c comma exclamation mark"
  expect inside("a b c d,e , f", [long_strings(:shorten)]) == "a b c more comma space comma"
  expect inside("a b c, d.e", [long_strings(say("etc")), clause(".", say("point"))])
    == "a b c comma etc point"
}

test "the neighbors are those of all the words together" {
  text = "a b c d, 5!"
  (previous, next, applies) = each(
    (Neighbor.written(snippets("c")), Neighbor.written(snippets("!")), true),
    (Neighbor.no_space, Neighbor.symbol, true),
    (Neighbor.symbol, Neighbor.anything, false),
    (Neighbor.anything, Neighbor.written(snippets(",")), false),
  )
  expect inside(text, [Clause { ..long_strings(:shorten), previous, next }])
    == if applies { "a b c more comma exclamation mark" } else { inside(text, []) }
}

test "its words are inside quotes, and it does nothing when it's off" {
  silent = long_strings(:silence)
  expect inside("a b c d", [Clause { ..silent, quoting: :inside }]) == "a b c"
  expect inside("a b c d", [Clause { ..silent, quoting: :outside }]) == "a b c d"
  expect inside("a b c d", [Clause { ..silent, is_on: false }]) == "a b c d"
}

test "at one place, the clause that covers more wins, and then the later one" {
  (more, other) = (long_strings(:shorten), clause("d e d.", say("other")))
  expect inside("a b c-d", [more, other]) == "a b c minus other"
  expect inside("a b c-d", [other, more]) == "a b c minus more"
  expect inside("a b c-d.", [other, more]) == "a b c minus other"
  expect inside("a b c-d,e", [more, other]) == "a b c minus more comma"
  expect inside("a b c d", [more, other, spaces(:in_full)]) == "a space b space c more"
}

test "a contraction is two words, and an exception for one word doesn't keep it" {
  code = "\"can't open file\"\n\"the file could not be saved\""
  clauses = [long_strings(:silence), clause("not", :in_full)]
  expect heard(code, clauses)
    == (
      "double quote can single quote t open double quote | double quote the file could double quote",
      4,
      16,
    )
  expect Review(split_lines(code), clauses).usage().keys() == [0]
}

test "a clause keeps a word that it reaches from the left, and the others are still skipped" {
  clauses = [clause("%s userId", say("it")), long_strings(:shorten)]
  expect inside("error in file %s at line 4", clauses) == "error in file space it more"
  expect inside("the old userId is bad", clauses) == "the old it more"
  expect inside("could not open the %s file", clauses) == "could not open more space it"
}

test "a clause that runs on to the closing mark is read as before" {
  (silent, ending) = (long_strings(:silence), clause(`e")`, say("end")))
  expect heard(`"a b c d e")`, [ending, silent]).0 == "double quote a b c end"
  expect heard(`"a b c e")`, [ending, long_strings(:shorten)]).0 == "double quote a b c end"

  // The second clause keeps the first from being reached.
  expect heard(`"a b c d x.e")`, [ending, clause("x.e", say("name")), silent]).0
    == "double quote a b c name double quote right paren"
}

// The pieces that have some of a string's first three words, or anything outside quotes.
fn protected_pieces(reading: Reading) -> List<Piece> {
  var found = List<Piece>(), words = 0
  for piece in reading.pieces {
    var is_protected = false
    for token in piece.tokens {
      if not token.is_quoted() { words = 0 }
      if words < 3 { is_protected = true }
      if token.is_quoted() and token.kind is :name | :number { words += 1 }
    }

    if is_protected { found.push(piece) }
  }

  found
}

test "whatever the other clauses are, the first three words and all outside quotes are as before" (
  seed: u64,
) {
  for offset in 0..20 {
    (code, clauses) = generated.long_strings_sample(seed +% u64(offset))
    without = clauses.map(it => Clause { ..it, is_on: it.is_on and it.target != :long_strings })
    expect read_all(code, clauses).map(protected_pieces)
      == read_all(code, without).map(protected_pieces)
  }
}

test "whatever the other clauses are, lines between backticks are read as with no such clause" (
  seed: u64,
) {
  var dice = random.new(seed)
  for offset in 0..20 {
    (sample, clauses) = generated.long_strings_sample(seed +% u64(offset))
    mark = "`".repeat(1 + 2 * dice.below(2))
    (start, end) = (["", "\n"][dice.below(2)], ["", "\n"][dice.below(2)])
    code = "{mark}{start}{sample.replace("`", "'")} {end}{mark}"
    if code.lines().size == 1 { continue }
    without = clauses.map(it => Clause { ..it, is_on: it.is_on and it.target != :long_strings })
    expect read_all(code, clauses) == read_all(code, without)
  }
}

test "the samples have tails that are won, split by symbols, and joined to their closing marks" {
  var won = 0, split = 0, joined = 0
  for seed in 0..500 {
    (code, clauses) = generated.long_strings_sample(u64(seed))
    pieces = read_all(code, clauses).flat_map(reading => reading.pieces)
    if pieces.any(piece => piece.tail() is not none) { won += 1 }
    if pieces.any(piece => piece.cover is :rest_of_tail(_)) { split += 1 }
    if split_lines(code).any(line => find_tails(line, clauses).any(taken => {
      taken is some(it) and closing_run_start(line, it.start, clauses) < it.end
    })) {
      joined += 1
    }
  }

  expect won >= 200 and split >= 100 and joined >= 30
}
