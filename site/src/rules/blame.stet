// Decides which clauses are responsible for a set of lines sounding the same.
import ./reading { Piece, Reading, full_sound_of, spoken_sound_of }
import ./sounds { sound_of }

// A piece that's heard as `spoken` in place of `full`, after so much of its line's sound.
data Change { sound_before: Int, full: Text, spoken: Text }

data Made { change: Change, clause: Int }

spec fn times_made(change: Change, line: [Made]) -> Int {
  line.count(made => made.change == change)
}

// Whether every line has this change equally often.
spec fn is_even(change: Change, lines: [List<Made>]) -> Bool {
  every a in lines {
    every b in lines { times_made(change, a) == times_made(change, b) }
  }
}

spec fn even_part(line: [Made], lines: [List<Made>]) -> [Made] {
  line.filter(made => is_even(made.change, lines))
}

spec fn makes_unshared(clause: Int, lines: [List<Made>]) -> Bool {
  makes_unevenly(clause, lines) or makes_out_of_order(clause, lines)
}

spec fn makes_unevenly(clause: Int, lines: [List<Made>]) -> Bool {
  any line in lines {
    any made in line { made.clause == clause and not is_even(made.change, lines) }
  }
}

// Silenced pieces can be at the same point in the sound, so their order counts too. It's all that
// tells `(!a)` from `!(a)`.
spec fn makes_out_of_order(clause: Int, lines: [List<Made>]) -> Bool {
  any line in lines {
    any other in lines {
      is_out_of_step(clause, even_part(line, lines), even_part(other, lines))
    }
  }
}

spec fn is_out_of_step(clause: Int, line: [Made], other: [Made]) -> Bool {
  any at, made in line {
    made.clause == clause and other.get(at)?.change != made.change
  }
}

// Returns the positions of the clauses that make a change which these lines don't all share.
pub fn responsible(lines: [Int], readings: [Reading]) -> List<Int> {
  require not lines.is_empty() and lines.all(line => 0 <= line < readings.size)
  spec are_alike_anyway = every a in lines {
    every b in lines {
      full_sound_of(readings[a].pieces) == full_sound_of(readings[b].pieces)
    }
  }

  claim if are_alike_anyway { result.is_empty() }
  claim if not are_alike_anyway {
    every clause: Int {
      result.has(clause) == makes_unshared(clause, lines.map(line => changes_in(readings[line])))
    }
  }

  // She's never sent to a clause that changed no word of these lines.
  claim every clause in result {
    any line in lines { changes_words(clause, readings[line]) }
  }

  // She's never told that no clause is responsible for lines that only the clauses make alike.
  claim if result.is_empty() and every line in lines {
    spoken_sound_of(readings[line].pieces) == spoken_sound_of(readings[lines[0]].pieces)
  } {
    are_alike_anyway
  }

  in_full = readings[lines[0]].full_sound()
  if lines.all(line => readings[line].full_sound() == in_full) { return [] }
  changes = lines.map(line => changes_in(readings[line]))
  makers = makers_of_unshared(changes)
  prove every at, line in lines {
    undone(spoken_sound_of(readings[line].pieces), changes_of(changes[at]))
      == full_sound_of(readings[line].pieces)
  }

  prove if makers.is_empty() {
    every at in 0..lines.size { changes_of(changes[at]) == changes_of(changes[0]) }
  }

  makers.keys().sorted()
}

spec fn changes_words(clause: Int, reading: Reading) -> Bool {
  any piece in reading.pieces {
    piece.clause() == clause and piece.words != piece.tokens.flat_map(token => token.words)
  }
}

spec fn Made.describes(self, pieces: [Piece], at: Int) -> Bool {
  0 <= at < pieces.size
    and pieces[at].clause() == @clause
    and @change.full.bytes == full_sound_of([pieces[at]])
    and @change.spoken.bytes == spoken_sound_of([pieces[at]])
    and @change.sound_before == spoken_sound_of(pieces[..at]).size
}

// What the sound would be if these changes were taken back.
spec fn undone(sound: [u8], changes: [Change]) -> [u8] {
  last = changes.last() else return sound
  end = last.sound_before + last.spoken.size
  if last.sound_before < 0 or end > sound.size { return [] }
  undone(sound[..last.sound_before], changes[..changes.size - 1]) + last.full.bytes + sound[end..]
}

spec fn changes_of(line: [Made]) -> [Change] { line.map(made => made.change) }

fn changes_in(reading: Reading) -> List<Made> {
  // The changes account for all that the clauses did to the line's sound.
  claim undone(spoken_sound_of(reading.pieces), changes_of(result)) == full_sound_of(reading.pieces)
  claim every made in result { changes_words(made.clause, reading) }
  claim every made in result {
    made.change.full != made.change.spoken
      and any at in 0..reading.pieces.size { made.describes(reading.pieces, at) }
  }

  claim every at, piece in reading.pieces {
    if piece.clause() is not none and spoken_sound_of([piece]) != full_sound_of([piece]) {
      any made in result { made.describes(reading.pieces, at) }
    }
  }

  var changes = List<Made>(), sound_before = 0
  for at, piece in reading.pieces {
    invariant sound_before == spoken_sound_of(reading.pieces[..at]).size

    invariant if changes.last() is some(last) {
      0 <= last.change.sound_before <= sound_before - last.change.spoken.size
    }

    invariant undone(spoken_sound_of(reading.pieces[..at]), changes_of(changes))
      == full_sound_of(reading.pieces[..at])

    prove spoken_sound_of(reading.pieces[..at + 1])
      == spoken_sound_of(reading.pieces[..at]) + spoken_sound_of([piece])
    prove full_sound_of(reading.pieces[..at + 1])
      == full_sound_of(reading.pieces[..at]) + full_sound_of([piece])
    spoken = sound_of(piece.words)
    if piece.clause() is some(clause) {
      full = sound_of(piece.full_words())
      if full != spoken {
        changes.push(Made { change: Change { sound_before, full, spoken }, clause })
      }
    }

    sound_before += spoken.size
  }

  changes
}

fn makers_of_unshared(lines: [List<Made>]) -> Set<Int> {
  require not lines.is_empty()
  claim every clause: Int { result.has(clause) == makes_unshared(clause, lines) }
  claim every clause in result {
    any line in lines {
      any made in line { made.clause == clause }
    }
  }

  claim if result.is_empty() {
    every line in lines { changes_of(line) == changes_of(lines[0]) }
  }

  uneven = uneven_changes(lines)
  rests = lines.map(line => line.filter(made => not uneven.has(made.change)))
  prove every at, line in lines { rests[at] == even_part(line, lines) }
  (by_count, by_order) = (makers_of(uneven, lines), makers_out_of_step(rests))
  prove every clause: Int { by_count.has(clause) == makes_unevenly(clause, lines) }
  prove every clause: Int { by_order.has(clause) == makes_out_of_order(clause, lines) }
  prove if by_count.is_empty() {
    every at, line in lines { rests[at] == line }
  }

  prove every rest in rests {
    if by_order.is_empty() { changes_of(rest) == changes_of(rests[0]) }
  } by {
    in_step_is_same(rest, rests[0])
  }

  Set.of(by_count + by_order)
}

proof fn in_step_is_same(a: [Made], b: [Made]) {
  require every at, made in a { b.get(at)?.change == made.change }
  require every at, made in b { a.get(at)?.change == made.change }
  claim changes_of(a) == changes_of(b)
}

fn makers_of(changes: Set<Change>, lines: [List<Made>]) -> List<Int> {
  claim every clause in result {
    any line in lines {
      any made in line { made.clause == clause and changes.has(made.change) }
    }
  }

  claim every line in lines {
    every made in line {
      if changes.has(made.change) { result.has(made.clause) }
    }
  }

  var makers = List<Int>()
  for line in lines {
    for made in line {
      if changes.has(made.change) { makers.push(made.clause) }
    }
  }

  makers
}

fn makers_out_of_step(lines: [List<Made>]) -> List<Int> {
  require not lines.is_empty()
  claim every clause in result {
    any line in lines {
      any other in lines { is_out_of_step(clause, line, other) }
    }
  }

  claim every line in lines {
    every other in lines {
      every at, made in line {
        other.get(at)?.change == made.change or result.has(made.clause)
      }
    }
  }

  is_in_step = List.filled_by(
    lines[0].size,
    at => lines.all(line => line.get(at)?.change == lines[0][at].change),
  )
  var makers = List<Int>()
  for line in lines {
    for at, made in line {
      if is_in_step.get(at) != true { makers.push(made.clause) }
    }
  }

  makers
}

// Finds the changes that one line has more often than another.
fn uneven_changes(lines: [List<Made>]) -> Set<Change> {
  require not lines.is_empty()
  claim every change: Change { result.has(change) == not is_even(change, lines) }

  in_first = count_changes(lines[0])
  Set.of(lines.flat_map(line => differing_counts(in_first, count_changes(line))))
}

fn differing_counts(a: Map<Change, Int>, b: Map<Change, Int>) -> List<Change> {
  claim every change: Change { result.has(change) == (a.get(change) != b.get(change)) }

  (a.keys() + b.keys()).filter(change => a.get(change) != b.get(change))
}

fn count_changes(line: [Made]) -> Map<Change, Int> {
  claim every change: Change { (result.get(change) else 0) == times_made(change, line) }
  claim every _, times in result { times > 0 }

  var counts = Map<Change, Int>()
  for made in line { counts.get_or_insert(made.change, 0) += 1 }
  counts
}
