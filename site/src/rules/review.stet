// Reads the whole sample by the clauses, and counts the words.
import ./clashes { Clash, find_clashes }
import ./clauses { Clause }
import ./line_reader { read_line }
import ./lines { Line }
import ./reading { Piece, Reading, full_word_count }

pub type Review {
  pub readonly readings: List<Reading>,
  pub readonly clashes: List<Clash>,
  pub readonly full_count: Int,
  pub readonly spoken_count: Int,
}
  claim @spoken_count == @readings.sum(reading => reading.pieces.sum(piece => piece.words.size))
  claim @full_count
    == @readings.sum(reading => reading.pieces.sum(piece => full_word_count(piece.tokens)))
  claim every clash in @clashes { clash.is_real(@readings) }
  // Two different lines never read the same without a warning.
  claim every a, first in @readings {
    every b, second in @readings {
      first.written == second.written
        or first.words() != second.words()
        or any clash in @clashes { clash.lists(@readings, a) and clash.lists(@readings, b) }
    }
  }

// How often a clause applies, and the words that it saves, which are negative if it adds some.
pub data Usage { times: Int = 0, saved: Int = 0 }

pub fn Review.new(lines: [Line], clauses: [Clause]) -> Review {
  claim result.readings == lines.map(line => read_line(line, clauses))

  // What the savings are counted against comes from the code alone, so no clause can inflate it.
  claim result.full_count == lines.sum(line => full_word_count(line.tokens))
  claim if every clause in clauses { not clause.is_on } { result.spoken_count == result.full_count }

  readings = lines.map(line => read_line(line, clauses))
  Review {
    clashes: find_clashes(readings),
    full_count: readings.sum(reading => reading.pieces.sum(piece => piece.full_count())),
    spoken_count: readings.sum(reading => reading.pieces.sum(piece => piece.words.size)),
    readings,
  }
}

pub fn Review.saved(self) -> Int {
  claim @spoken_count + result == @full_count

  @full_count - @spoken_count
}

// It's rounded toward zero, so that 100 means that nothing is spoken.
pub fn Review.percent_saved(self) -> Int {
  spec hundredfold = (@full_count - @spoken_count) * 100
  claim if hundredfold > 0 {
    result * @full_count <= hundredfold < (result + 1) * @full_count
  }

  claim if hundredfold < 0 and @full_count > 0 {
    (result - 1) * @full_count < hundredfold <= result * @full_count
  }

  claim if hundredfold == 0 { result == 0 }
  claim if result >= 100 { @spoken_count == 0 }

  if @full_count == 0 { 0 } else { @saved() * 100 / @full_count }
}

// A long string counts once, however many pieces its symbols split it into.
spec fn times_used(pieces: [Piece], position: Int) -> Int {
  pieces.count(piece => piece.clause() == position and piece.cover is not :rest_of_tail(_))
}

spec fn saved_by(pieces: [Piece], position: Int) -> Int {
  pieces.sum(piece => if piece.clause() == position {
    full_word_count(piece.tokens) - piece.words.size
  } else {
    0
  })
}

// Returns the usage of each clause that applies anywhere, by its position.
pub fn Review.usage(self) -> Map<Int, Usage> {
  claim every position: Int {
    (result.get(position)?.times else 0)
      == @readings.sum(reading => times_used(reading.pieces, position))
  }

  claim every position: Int {
    (result.get(position)?.saved else 0)
      == @readings.sum(reading => saved_by(reading.pieces, position))
  }

  var by_clause = Map<Int, Usage>()
  for line, reading in @readings {
    invariant every position: Int {
      (by_clause.get(position)?.times else 0)
          == @readings[..line].sum(it => times_used(it.pieces, position))
        and (by_clause.get(position)?.saved else 0)
          == @readings[..line].sum(it => saved_by(it.pieces, position))
    }

    for at, piece in reading.pieces {
      invariant every position: Int {
        (by_clause.get(position)?.times else 0)
            == @readings[..line].sum(it => times_used(it.pieces, position))
              + times_used(reading.pieces[..at], position)
          and (by_clause.get(position)?.saved else 0)
            == @readings[..line].sum(it => saved_by(it.pieces, position))
              + saved_by(reading.pieces[..at], position)
      }

      edit usage = by_clause.get_or_insert(piece.clause() else continue, Usage {})
      if piece.begins_use() { usage.times += 1 }
      usage.saved += piece.full_count() - piece.words.size
    }
  }

  by_clause
}

// For each line that's in a clash, returns the first different line that sounds the same.
pub fn Review.twins(self) -> Map<Int, Int> {
  var twins = Map<Int, Int>()
  for clash in @clashes {
    spellings = clash.spellings.values()
    for at, lines in spellings {
      for line in lines {
        twins[line] = spellings[if at == 0 { 1 } else { 0 }][0]
      }
    }
  }

  twins
}
