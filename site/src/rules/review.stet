// Reads the whole sample by the clauses, and counts the words.
import ./clashes { Clash, find_clashes }
import ./clauses { Clause }
import ./lines { Line }
import ./reading { Reading, read_line }

pub type Review {
  pub readonly readings: List<Reading>,
  pub readonly clashes: List<Clash>,
  pub readonly full_count: Int,
  pub readonly spoken_count: Int,
}
  // Two different lines never read the same without a warning.
  claim every a, first in @readings {
    every b, second in @readings {
      first.written == second.written
        or first.words() != second.words()
        or any clash in @clashes { clash.lists(@readings, a) and clash.lists(@readings, b) }
    }
  }

// How often a clause applies, and the words that it saves, which are negative if it adds some.
pub data Usage { times: Int = 0, saved: Int = 0 }

pub fn Review.new(lines: [Line], clauses: [Clause]) -> Review {
  claim result.readings == lines.map(line => read_line(line, clauses))

  readings = lines.map(line => read_line(line, clauses))
  Review {
    clashes: find_clashes(readings),
    full_count: readings.sum(reading => reading.full_words().size),
    spoken_count: readings.sum(reading => reading.words().size),
    readings,
  }
}

pub fn Review.saved(self) -> Int { @full_count - @spoken_count }

// It's rounded toward zero, so that 100 means that nothing is spoken.
pub fn Review.percent_saved(self) -> Int {
  if @full_count == 0 { 0 } else { @saved() * 100 / @full_count }
}

// Returns the usage of each clause that applies anywhere, by its position.
pub fn Review.usage(self) -> Map<Int, Usage> {
  var by_clause = Map<Int, Usage>()
  for reading in @readings {
    for piece in reading.pieces {
      edit usage = by_clause.get_or_insert(piece.clause else continue, Usage {})
      usage.times += 1
      usage.saved += piece.full_words().size - piece.words.size
    }
  }

  by_clause
}

// For each line that's in a clash, returns the first different line that sounds the same.
pub fn Review.twins(self) -> Map<Int, Int> {
  var twins = Map<Int, Int>()
  for clash in @clashes {
    spellings = clash.spellings.values()
    for at, lines in spellings {
      for line in lines {
        twins[line] = spellings[if at == 0 { 1 } else { 0 }][0]
      }
    }
  }

  twins
}
