import ./generated
import ./helpers { clause, long_strings, numbers_in, read_all }
import ./hidden { find_hidden }
import ./lines { split_lines }
import ./model

fn forecast(code: Str, clauses: [Clause], added: Clause) -> Forecast {
  lines = split_lines(code)
  foresee(added, Rulebook(clauses), lines, Review(lines, clauses))
}

test "only lines that can be told apart now get a warning" {
  found = forecast("a\na;\nb\nb;\n!b", [clause(";", :silence)], clause("!", :silence))
  expect found.warnings == ["Lines 3 and 5 would start to sound alike."]
}

test "warnings past the third are counted" {
  found = forecast("a\n!a\nb\n!b\nc\n!c\nd\n!d", [], clause("!", :silence))
  expect found.warnings[2..]
    == ["Lines 5 and 6 would start to sound alike.", "So would 1 more set."]
}

test "a clause that always loses is told so" {
  expect forecast("a == b", [clause("==", :shorten)], clause("=", :silence)).notes[..2] == [
    "Applies nowhere in this code.",
    "Wherever it matches, another clause wins by being longer or starting further left.",
  ]
}

test "a clause that loses to one further left isn't told to be longer or later" {
  expect forecast("a ==> b", [clause("==", :silence)], clause("=>", :shorten)).notes[1]
    == "Wherever it matches, another clause wins by starting further left."
}

test "the words of a long string win or lose together" {
  silent = long_strings(:silence)
  for (text, rival, loser, way) in [
    ("a b c d,e", silent, clause("e", :shorten), "starting further left"),
    ("a b c-d,e", silent, clause("d", :shorten), "being longer"),
    ("a b c-d", clause("-d", :shorten), silent, "starting further left"),
    ("a b c d", clause(`d"`, :shorten), silent, "being longer"),
  ] {
    expect forecast("\"{text}\"", [rival], loser).notes[1]
      == "Wherever it matches, another clause wins by {way}."
  }

  expect forecast(`"a b c d,e"`, [silent, long_strings(:in_full)], Clause {
    ..silent,
    id: 1,
  }).notes[1] == "Wherever it matches, another clause wins by coming later in the list."
}

// For each of a line's units, where the match that it's in starts and ends.
fn spans(line: [model.Said]) -> List<(Int, Int)> {
  var found = List<(Int, Int)>()
  for said in line {
    found += List.filled(said.units, said.tail else (found.size, found.size + said.units))
  }

  found
}

test "a clause that always loses is given just the reasons that it loses for" (seed: u64) {
  (code, clauses) = generated.sample(seed)
  book = Rulebook(clauses)
  (lines, read) = (split_lines(code), model.read_aloud(code, clauses))
  for position, loser in book.clauses {
    if not loser.is_on or read.flatten().any(said => said.clause == position) { continue }
    var reasons = Set<Text>()
    for line, alone in model.read_aloud(code, [loser]) {
      for at, said in alone {
        is_repeat = said.tail is not none and alone[..at].any(it => it.tail == said.tail)
        if said.clause is none or is_repeat { continue }

        // Part of a long string is judged by its last word, since blanks may come first.
        unit = alone[..at].sum(it => it.units) + if said.tail is none { 0 } else { said.units - 1 }
        ((from, to), (start, end)) = (spans(alone)[unit], spans(read[line])[unit])
        reasons.add(
          if start < from { "further left" } else if end > to { "longer" } else { "later" }
        )
      }
    }

    note = foresee(loser, book, lines, Review(lines, clauses)).notes[1]
    for reason in ["further left", "longer", "later"] {
      expect note.contains(reason) == reasons.has(reason)
    }
  }
}

test "a clause that's turned off is tried as if it were on" {
  off = Clause { ..clause(";", :silence), id: 1, is_on: false }
  expect forecast("a;", [off], off).notes[..2] == [
    "This clause is turned off. Here is what it does when it's on.",
    "Applies 1 time and saves 1 word.",
  ]
}

test "she's warned just when some pair of lines would start to sound alike" (seed: u64) {
  (code, clauses) = generated.sample(seed)
  added = clauses.first() else return
  now = read_all(code, clauses[1..])
  then = read_all(code, clauses[1..] + [Clause { ..added, is_on: true }])
  var pairs = List<List<Int>>()
  for b in 0..now.size {
    for a in 0..b {
      is_told_apart = now[a].written != now[b].written and now[a].sound() != now[b].sound()
      if is_told_apart and then[a].sound() == then[b].sound() { pairs.push([a + 1, b + 1]) }
    }
  }

  warned = forecast(code, clauses[1..], added).warnings.filter(it => it.starts_with("Lines"))
  expect warned.is_empty() == pairs.is_empty()
  expect warned.all(warning => pairs.has(numbers_in(warning)))
}

fn slip_warnings(code: Str, clauses: [Clause], added: Clause) -> List<Text> {
  foresee_slips(added, Rulebook(clauses), code, find_hidden(code, clauses)).warnings
}

test "three kinds are named, by how many slips of each would start to be hidden" {
  already = [Clause { ..clause("?", :silence), next: :edge }]
  expect slip_warnings("1?\n2?\n3?\n?4\n@5\n%6%", already, clause("? @ %", :silence)) == [
    "It would start to hide 4 slips, of percent left out, question mark left out and at sign left out.",
  ]
  expect slip_warnings("(a)", [], clause("( )", :silence)) == [
    "It would start to hide 4 slips, of left paren left out, left paren swapped for right paren, right paren left out and 1 more kind.",
  ]
}

test "the warning counts the slips that start to be hidden, whatever others stop" (seed: u64) {
  set_time_limit(5m)
  (code, clauses) = generated.sample(seed)
  if clauses.size < 2 { return }

  // The first clause is edited to say what the last does.
  (book, edited) = (clauses[..clauses.size - 1], Clause { ..clauses[clauses.size - 1], id: 1 })
  now = model.hidden_slips(code, book)
  then = model.hidden_slips(code, [Clause { ..edited, is_on: true }] + book[1..])
  count = then.count(slip => not now.has(slip))
  expect slip_warnings(code, book, edited).map(warning => numbers_in(warning)[0])
    == if count == 0 { [] } else { [count] }
}
