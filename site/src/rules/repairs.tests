import ./clauses { Target }
import ./examples { starter_clauses }
import ./findings { explain }
import ./generated
import ./helpers { clause, indentation, long_strings, say }
import ./lines { split_lines }
import ./matching { fits_tail, match_end }
import ./model
import ./sentences { clause_sentence }

fn suggested(code: Str, clauses: [Clause]) -> List<Text> {
  (lines, book) = (split_lines(code), Rulebook(clauses))
  now = Review(lines, clauses)
  spellings = explain(now.clashes[0], now.readings).spellings
  suggest_repairs(spellings[0], spellings[1], book, lines, now).map(it => match it.change {
    :add(exception) => "{it.cost}: {clause_sentence(exception)}"
    :turn_off(at, _) => "{it.cost}: off {at + 1}"
  })
}

test "a narrow exception comes before turning the clause off" {
  expect suggested("x = !a\nx = a\nf!\ng!", [clause("!", :silence)])
    == ["2: Speak exclamation mark in full, after equals.", "6: off 1"]
}

test "an exception asks for both neighbors if that's cheapest" {
  expect suggested("a!1\na 1\nb!\n!2", [clause("!", :silence)])
    .has("2: Speak exclamation mark in full, after a name, before a number.")
}

test "a space that was only a pause can be spoken" {
  expect suggested("rm /tmp\nrm / tmp", [])[0] == "1: Speak spaces in full, after slash."
}

test "a return to the margin is repaired like any other indentation" {
  clauses = [indentation(:silence)]
  expect suggested("  a\na", clauses)
    == ["2: Speak indentation in full, on a line indented by at least 2 columns.", "4: off 1"]
  expect suggested("  b\n  a\na", clauses)
    == ["2: Speak indentation in full, on a line that isn't indented.", "6: off 1"]
}

test "a repair isn't offered if it would make other lines sound alike" {
  expect suggested("a+\na\na plus", [clause("+", :silence)]).is_empty()
}

test "only the first four pieces that differ are tried, though the fifth would be cheaper" {
  clauses = ["!", "?", "@", "#", "^"].map(symbol => clause(symbol, :silence))
  expect suggested("a!?@#^\na", clauses) == ["2: off 1", "2: off 2", "2: off 3", "2: off 4"]
}

test "only five repairs are offered, though a sixth would work" {
  clauses = ["!", "?", "@"].map(symbol => clause(symbol, :silence))
  expect suggested("a!?@\na\nb! c? d@ e", clauses) == [
    "2: Speak exclamation mark in full, before question mark.",
    "2: Speak question mark in full, after exclamation mark.",
    "2: Speak at sign in full, after question mark.",
    "4: off 1",
    "4: off 2",
  ]
}

test "a clause isn't turned off if a Silence clause would take its place" {
  (code, rename) = ("if !ready\nif not ready", clause("!", say("not")))
  expect suggested(code, [clause("!", :silence), rename])
    == ["1: Speak exclamation mark in full.", "2: Speak spaces in full, before a name."]
  expect suggested(code, [rename]) == ["1: off 1", "2: Speak spaces in full, before a name."]
}

expect suggested("a\u{c}\na", [clause("\u{c}", :silence)]) == ["2: off 1"]
expect suggested("sum\nsome", []).is_empty()

test "a repair mends its lines, at the cost that it says, and silences nothing more" (seed: u64) {
  (code, clauses) = each(generated.sample(seed), generated.layered_sample(seed))
  (lines, book) = (split_lines(code), Rulebook(clauses))
  now = Review(lines, book.clauses)
  spellings = explain(now.clashes.first() else return, now.readings).spellings
  for repair in suggest_repairs(spellings[0], spellings[1], book, lines, now) {
    repaired = repair.change.made_in(book).clauses
    then = Review(lines, repaired)
    expect then.readings[spellings[0].lines[0]].sound()
      != then.readings[spellings[1].lines[0]].sound()
    expect now.saved() - then.saved() == repair.cost
    expect not model.silences_more(code, clauses, repaired)
  }
}

test "with the starters, lines at different depths are told apart by their indentation" {
  expect suggested("  a\n  x\n    b\n    x", starter_clauses().clauses)
    == ["2: Speak indentation in full, on a line indented by at least 4 columns.", "4: off 7"]
}

// Each sample has the piece once more elsewhere, so that an exception is the cheaper repair.
test "each kind of piece gets an exception, and the offer to turn its clause off" {
  cases: List<(Text, Target, Text, Text)> = [
    ("a!\na\n1!", :written(["!"]), "2: Speak exclamation mark in full, after a name.", "4: off 1"),
    ("a++\na\n1++", :written(["++"]), "2: Speak plus plus in full, after a name.", "4: off 1"),
    ("1x\n1\n+x", :written(["x"]), "1: Speak “x” in full, after a number.", "2: off 1"),
    ("1X\n1\n+X", :written(["X"]), "2: Speak “cap x” in full, after a number.", "4: off 1"),
    ("a7\na\n+7", :written(["7"]), "1: Speak 7 in full, after a name.", "2: off 1"),
    ("1A\n1a\n+B", :capitals, "1: Speak capitals in full, after a number.", "2: off 1"),
    ("a\t\na\n1\t", :spaces, "1: Speak spaces in full, after a name.", "2: off 1"),
    (" a\n  a\n  1", :indentation, "3: Speak indentation in full, before a name.", "5: off 1"),
    (
      "'a!b'\n'a b'\nc!d",
      :written(["!"]),
      "2: Speak exclamation mark in full, inside quotes.",
      "4: off 1",
    ),
  ]
  for (code, target, exception, off) in cases {
    found = suggested(code, [Clause { target, effect: :silence }])
    expect found.has(exception) and found.has(off)
  }
}

test "an exception for a long string asks about the neighbors of all its skipped words" {
  code = "'a b c d,e'\n'a b c d,f'\n'a b c d!'"
  expect suggested(code, [long_strings(:silence)])
    == ["4: Speak long strings after three words in full, before single quote.", "5: off 1"]
}

// The clause that covers this piece turned off, and the piece in full under at most one condition.
fn simple_changes(pieces: [Piece], at: Int, line: Line, book: Rulebook) -> List<Change> {
  wide = Clause { target: pieces[at].target(), effect: :in_full }
  var added: List<Clause> = [wide, Clause { ..wide, quoting: :inside }]
  for beside in [Neighbor.edge, :name, :number] {
    added += [Clause { ..wide, previous: beside }, Clause { ..wide, next: beside }]
  }

  if wide.target == :indentation {
    added += [Depth.flush, :at_least(max(line.indent_width, 1))].map(depth => Clause {
      ..wide,
      depth,
    })
  }

  start = pieces[..at].sum(piece => piece.tokens.size)
  added.retain(exception => match pieces[at].tail() {
    some(tail) => fits_tail(exception, line, tail.start, tail.end)
    none => match_end(exception, line, start) is not none
  })

  var changes = added.map(exception => Change.add(exception))
  if pieces[at].clause() is some(position) {
    changes.push(:turn_off(position, book.clauses[position]))
  }

  changes
}

// Whether lines a and b are then told apart, and no two distinct lines start to sound alike.
fn works(now: Review, then: Review, a: Int, b: Int) -> Bool {
  (before, after) = (now.readings.map(it => it.sound()), then.readings.map(it => it.sound()))
  for i, one in now.readings {
    for j, other in now.readings {
      if one.written != other.written and after[i] == after[j] and before[i] != before[j] {
        return false
      }
    }
  }

  after[a] != after[b]
}

test "each simple change that works is offered, or one as good is, and the cheapest comes first" (
  seed: u64,
) {
  (code, clauses) = each(generated.sample(seed), generated.layered_sample(seed))
  (lines, book) = (split_lines(code), Rulebook(clauses))
  now = Review(lines, book.clauses)
  for clash in now.clashes {
    [first, other, ..] = explain(clash, now.readings).spellings else panic("not a clash")
    (a, b) = (first.lines[0], other.lines[0])
    offered = suggest_repairs(first, other, book, lines, now)
    expect offered == offered.sorted_by(it => it.cost)

    var changes = List<Change>()
    for (line, differing) in [
      (a, other.differences.flat_map(it => it.first)),
      (b, other.differences.flat_map(it => it.other)),
    ] {
      for at in differing[..min(differing.size, 4)] {
        changes += simple_changes(now.readings[line].pieces, at, lines[line], book)
      }
    }

    for change in changes {
      then = Review(lines, change.made_in(book).clauses)
      if not works(now, then, a, b) { continue }
      as_cheap =
        offered.filter(it => it.cost <= then.spoken_count - now.spoken_count).map(it => it.change)
      expect as_cheap.has(change)
        or (change is :add(exception) and as_cheap.any(it => it.target() == exception.target))
        or as_cheap.size == 5
        or model.silences_more(code, clauses, change.made_in(book).clauses)
    }
  }
}
