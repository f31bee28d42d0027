// Explains a clash: where its lines differ, and which clauses keep that from being heard.
import diff
import ./blame { responsible }
import ./clashes { Clash }
import ./reading { Piece, Reading }
import ./sounds { sound_of }

// `clauses` has the positions of those that are responsible. It's empty if the lines would sound
// the same with no clauses at all.
pub data Finding { spellings: List<Spelling>, clauses: List<Int> }

pub data Spelling {
  lines: List<Int>,
  reading: Reading,
  differences: List<Difference>,  // These are from the finding's first spelling.
  marked: Set<Int> = Set(),       // The pieces that some other spelling lacks.
}

// One place where two spellings part ways, as the positions of the pieces that each has there.
pub data Difference { first: List<Int> = [], other: List<Int> = [] }

// Pieces of two lines correspond if they're alike and come at the same point in the sound.
data Placed { sound_before: Int, written: Text, words: List<Text>, full_words: List<Text> }

// Whether this line's number is given, beside its own text.
pub spec fn Finding.shows(self, readings: [Reading], line: Int) -> Bool {
  0 <= line < readings.size and any spelling in @spellings {
    spelling.lines.has(line) and spelling.reading.written == readings[line].written
  }
}

pub fn explain(clash: Clash, readings: [Reading]) -> Finding {
  claim result.spellings.map(spelling => spelling.lines) == clash.spellings.values()
  claim if clash.is_real(readings) {
    every line in 0..readings.size {
      if clash.lists(readings, line) { result.shows(readings, line) }
    }
  }

  claim result.clauses == responsible(clash.spellings.values().flatten(), readings)

  groups = clash.spellings.values()
  first = place(readings[groups[0][0]])
  var spellings = groups.map(lines => {
    reading = readings[lines[0]]
    Spelling { lines, reading, differences: compare(first, place(reading)) }
  })

  mark_differences(edit spellings)
  Finding { clauses: responsible(groups.flatten(), readings), spellings }
}

pub fn differences_between(first: Reading, other: Reading) -> List<Difference> {
  compare(place(first), place(other))
}

// Returns the positions of all the pieces that differ, in the first line and in the other.
pub fn differing_pieces(differences: [Difference]) -> (List<Int>, List<Int>) {
  (differences.flat_map(it => it.first), differences.flat_map(it => it.other))
}

fn place(reading: Reading) -> List<Placed> {
  var placed = List<Placed>(), sound_before = 0
  for piece in reading.pieces {
    (written, full_words) = (piece.written(), piece.full_words())
    placed.push(Placed { sound_before, written, words: piece.words, full_words })
    sound_before += sound_of(piece.words).size
  }

  placed
}

fn compare(first: [Placed], other: [Placed]) -> List<Difference> {
  var differences = List<Difference>(), open = Difference {}
  for change in diff.items(first, other) {
    match change {
      :removed(at) => open.first.push(at)
      :added(at) => open.other.push(at)
      :same(_, _) => differences.push(replace(edit open, Difference {}))
    }
  }

  differences.push(open)
  differences.filter(difference => difference != Difference {})
}

fn mark_differences(edit spellings: List<Spelling>) {
  claim spellings.size == old spellings.size
  claim every at, spelling in old spellings {
    spellings[at].lines == spelling.lines and spellings[at].reading == spelling.reading
  }

  for edit spelling in spellings {
    spelling.marked = Set.of(spelling.differences.flat_map(difference => difference.other))
  }

  all = spellings.flat_map(spelling => spelling.differences)
  spellings[0].marked = Set.of(all.flat_map(difference => difference.first))
}
