// Decides which clauses are responsible for a set of lines sounding the same.
import ./reading { Reading }
import ./sounds { sound_of }

// A piece that's heard as `spoken` in place of `full`, after so much of its line's sound.
data Change { sound_before: Int, full: Text, spoken: Text }

data Made { change: Change, clause: Int }

// Returns the positions of the clauses that make a change which `lines` don't all share.
pub fn responsible(lines: [Int], readings: [Reading]) -> List<Int> {
  in_full = readings[lines[0]].full_sound()
  if lines.all(line => readings[line].full_sound() == in_full) { return [] }
  makers_of_unshared(lines.map(line => changes_in(readings[line]))).keys().sorted()
}

fn changes_in(reading: Reading) -> List<Made> {
  var changes = List<Made>(), sound_before = 0
  for piece in reading.pieces {
    spoken = sound_of(piece.words)
    if piece.clause is some(clause) {
      full = sound_of(piece.full_words())
      if full != spoken {
        changes.push(Made { change: Change { sound_before, full, spoken }, clause })
      }
    }

    sound_before += spoken.size
  }

  changes
}

// Silenced pieces can be at the same point in the sound, so their order counts too. It's all that
// tells `(!a)` from `!(a)`.
fn makers_of_unshared(lines: [List<Made>]) -> Set<Int> {
  uneven = uneven_changes(lines)
  var makers = Set<Int>()
  for line in lines {
    for made in line {
      if uneven.has(made.change) { makers.add(made.clause) }
    }
  }

  rests = lines.map(line => line.filter(made => not uneven.has(made.change)))
  for at in 0..(rests.map(rest => rest.size).max() else 0) {
    if rests.all(rest => rest.get(at)?.change == rests[0].get(at)?.change) { continue }
    for rest in rests { makers.add(rest[at].clause) }
  }

  makers
}

// Finds the changes that one line has more often than another.
fn uneven_changes(lines: [List<Made>]) -> Set<Change> {
  in_first = count_changes(lines[0])
  var uneven = Set<Change>()
  for line in lines {
    in_line = count_changes(line)
    for change in in_first.keys() + in_line.keys() {
      if in_first.get(change) != in_line.get(change) { uneven.add(change) }
    }
  }

  uneven
}

fn count_changes(line: [Made]) -> Map<Change, Int> {
  var counts = Map<Change, Int>()
  for made in line { counts.get_or_insert(made.change, 0) += 1 }
  counts
}
