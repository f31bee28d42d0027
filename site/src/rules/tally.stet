// Finds where the words go, so that she knows which clause to write next.
import ./clauses { Target }
import ./reading { Reading }

pub data Tally { target: Target, times: Int = 0, words: Int = 0 }

// Counts all that's still spoken apart from names and numbers. The wordiest comes first.
pub fn wordiest(readings: [Reading]) -> List<Tally> {
  var tallies = Map<Target, Tally>()
  for reading in readings {
    for piece in reading.pieces {
      if piece.words.is_empty() or piece.tokens.any(token => token.kind is :name | :number) {
        continue
      }

      target = piece.target()
      edit tally = tallies.get_or_insert(target, Tally { target })
      tally.times += 1
      tally.words += piece.words.size
    }
  }

  tallies.values().sorted_by(tally => -tally.words)
}
