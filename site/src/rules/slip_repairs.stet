// Searches for small changes to the clauses that would make a slip heard.
import ./findings { differences_between, differing_pieces }
import ./hidden { count_hidden }
import ./line_reader { read_line }
import ./lines { Line }
import ./repairs { Repair, Side, repairs_between }
import ./review { Review }
import ./rulebook { Rulebook }
import ./slips { Slip }

// `still_hidden` is how many slips of the same kind would be hidden after the repair.
pub data SlipRepair { repair: Repair, still_hidden: Int }

// Returns the cheapest first.
pub fn repairs_for(slip: Slip, lines: [Line], book: Rulebook) -> List<SlipRepair> {
  require slip.line < lines.size

  // Each makes the slip heard, costs what it says on her real code, makes no more of her lines
  // sound alike, and silences no more of them.
  claim every offer in result {
    offer.repair.keeps_its_word(
      lines[slip.line],
      slip.line_in(lines),
      book,
      lines,
      Review(lines, book.clauses),
    )
  }

  (line, slipped) = (lines[slip.line], slip.line_in(lines))
  (before, after) = (read_line(line, book.clauses), read_line(slipped, book.clauses))
  (lost, gained) = differing_pieces(differences_between(before, after))
  a = Side { line, reading: before, differing: lost }
  b = Side { line: slipped, reading: after, differing: gained }
  now = Review(lines, book.clauses)
  repairs_between(a, b, book, lines, now).map(repair => {
    clauses = repair.change.made_in(book).clauses
    SlipRepair { repair, still_hidden: count_hidden(slip.kind, lines, clauses) }
  })
}
