// Decides which clauses are responsible for a set of lines sounding the same.
import ./reading { Piece, Reading }
import ./sounds { sound_of, word_by_word }

// A piece that's heard as `spoken` in place of `full`, after so much of its line's sound.
data Change { sound_before: Int, full: Text, spoken: Text }

data Made { change: Change, clause: Int }

spec fn times_made(change: Change, line: [Made]) -> Int {
  line.count(made => made.change == change)
}

// Whether every line has this change equally often.
spec fn is_even(change: Change, lines: [List<Made>]) -> Bool {
  every a in lines {
    every b in lines { times_made(change, a) == times_made(change, b) }
  }
}

spec fn even_part(line: [Made], lines: [List<Made>]) -> [Made] {
  line.filter(made => is_even(made.change, lines))
}

spec fn makes_unshared(clause: Int, lines: [List<Made>]) -> Bool {
  makes_unevenly(clause, lines) or makes_out_of_order(clause, lines)
}

spec fn makes_unevenly(clause: Int, lines: [List<Made>]) -> Bool {
  any line in lines {
    any made in line { made.clause == clause and not is_even(made.change, lines) }
  }
}

// Silenced pieces can be at the same point in the sound, so their order counts too. It's all that
// tells `(!a)` from `!(a)`.
spec fn makes_out_of_order(clause: Int, lines: [List<Made>]) -> Bool {
  any line in lines {
    any other in lines {
      is_out_of_step(clause, even_part(line, lines), even_part(other, lines))
    }
  }
}

spec fn is_out_of_step(clause: Int, line: [Made], other: [Made]) -> Bool {
  any at, made in line {
    made.clause == clause and other.get(at)?.change != made.change
  }
}

// Returns the positions of the clauses that make a change which these lines don't all share.
pub fn responsible(lines: [Int], readings: [Reading]) -> List<Int> {
  require not lines.is_empty() and lines.all(line => 0 <= line < readings.size)
  spec are_alike_anyway = every a in lines {
    every b in lines { readings[a].full_sound() == readings[b].full_sound() }
  }

  claim if are_alike_anyway { result.is_empty() }
  claim if not are_alike_anyway {
    every clause: Int {
      result.has(clause) == makes_unshared(clause, lines.map(line => changes_in(readings[line])))
    }
  }

  // She's never sent to a clause that changed no word of these lines.
  claim every clause in result {
    any line in lines { changes_words(clause, readings[line]) }
  }

  in_full = readings[lines[0]].full_sound()
  if lines.all(line => readings[line].full_sound() == in_full) { return [] }
  makers_of_unshared(lines.map(line => changes_in(readings[line]))).keys().sorted()
}

spec fn changes_words(clause: Int, reading: Reading) -> Bool {
  any piece in reading.pieces {
    piece.clause == clause and piece.words != piece.tokens.flat_map(token => token.words)
  }
}

spec fn Made.describes(self, pieces: [Piece], at: Int) -> Bool {
  0 <= at < pieces.size
    and pieces[at].clause == @clause
    and @change.full.bytes == full_sound_of([pieces[at]])
    and @change.spoken.bytes == spoken_sound_of([pieces[at]])
    and @change.sound_before == spoken_sound_of(pieces[..at]).size
}

spec fn spoken_sound_of(pieces: [Piece]) -> [u8] {
  pieces.flat_map(piece => word_by_word(piece.words))
}

spec fn full_sound_of(pieces: [Piece]) -> [u8] {
  pieces.flat_map(piece => word_by_word(piece.tokens.flat_map(token => token.words)))
}

fn changes_in(reading: Reading) -> List<Made> {
  claim every made in result { changes_words(made.clause, reading) }
  claim every made in result {
    made.change.full != made.change.spoken
      and any at in 0..reading.pieces.size { made.describes(reading.pieces, at) }
  }

  claim every at, piece in reading.pieces {
    if piece.clause is not none and spoken_sound_of([piece]) != full_sound_of([piece]) {
      any made in result { made.describes(reading.pieces, at) }
    }
  }

  var changes = List<Made>(), sound_before = 0
  for at, piece in reading.pieces {
    invariant sound_before == spoken_sound_of(reading.pieces[..at]).size

    spoken = sound_of(piece.words)
    if piece.clause is some(clause) {
      full = sound_of(piece.full_words())
      if full != spoken {
        changes.push(Made { change: Change { sound_before, full, spoken }, clause })
      }
    }

    sound_before += spoken.size
  }

  changes
}

fn makers_of_unshared(lines: [List<Made>]) -> Set<Int> {
  require not lines.is_empty()
  claim every clause: Int { result.has(clause) == makes_unshared(clause, lines) }
  claim every clause in result {
    any line in lines {
      any made in line { made.clause == clause }
    }
  }

  uneven = uneven_changes(lines)
  rests = lines.map(line => line.filter(made => not uneven.has(made.change)))
  prove every at, line in lines { rests[at] == even_part(line, lines) }
  (by_count, by_order) = (makers_of(uneven, lines), makers_out_of_step(rests))
  prove every clause: Int { by_count.has(clause) == makes_unevenly(clause, lines) }
  prove every clause: Int { by_order.has(clause) == makes_out_of_order(clause, lines) }
  Set.of(by_count + by_order)
}

fn makers_of(changes: Set<Change>, lines: [List<Made>]) -> List<Int> {
  claim every clause in result {
    any line in lines {
      any made in line { made.clause == clause and changes.has(made.change) }
    }
  }

  claim every line in lines {
    every made in line {
      if changes.has(made.change) { result.has(made.clause) }
    }
  }

  var makers = List<Int>()
  for line in lines {
    for made in line {
      if changes.has(made.change) { makers.push(made.clause) }
    }
  }

  makers
}

fn makers_out_of_step(lines: [List<Made>]) -> List<Int> {
  require not lines.is_empty()
  claim every clause in result {
    any line in lines {
      any other in lines { is_out_of_step(clause, line, other) }
    }
  }

  claim every line in lines {
    every other in lines {
      every at, made in line {
        other.get(at)?.change == made.change or result.has(made.clause)
      }
    }
  }

  is_in_step = List.filled_by(
    lines[0].size,
    at => lines.all(line => line.get(at)?.change == lines[0][at].change),
  )
  var makers = List<Int>()
  for line in lines {
    for at, made in line {
      prove (is_in_step.get(at) != true)
        == any other in lines { other.get(at)?.change != made.change }
      if is_in_step.get(at) != true { makers.push(made.clause) }
    }
  }

  prove every line in lines {
    every at, made in line { is_in_step.get(at) == true or makers.has(made.clause) }
  }

  makers
}

// Finds the changes that one line has more often than another.
fn uneven_changes(lines: [List<Made>]) -> Set<Change> {
  require not lines.is_empty()
  claim every change: Change { result.has(change) == not is_even(change, lines) }

  in_first = count_changes(lines[0])
  Set.of(lines.flat_map(line => differing_counts(in_first, count_changes(line))))
}

fn differing_counts(a: Map<Change, Int>, b: Map<Change, Int>) -> List<Change> {
  claim every change: Change { result.has(change) == (a.get(change) != b.get(change)) }

  (a.keys() + b.keys()).filter(change => a.get(change) != b.get(change))
}

fn count_changes(line: [Made]) -> Map<Change, Int> {
  claim every change: Change { (result.get(change) else 0) == times_made(change, line) }
  claim every _, times in result { times > 0 }

  var counts = Map<Change, Int>()
  for made in line { counts.get_or_insert(made.change, 0) += 1 }
  counts
}
