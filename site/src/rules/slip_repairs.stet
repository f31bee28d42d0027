// Searches for small changes to the clauses that would make a slip heard.
import ./clashes { Clash }
import ./findings { explain }
import ./hidden { count_hidden }
import ./lines { Line }
import ./reading { read_line }
import ./repairs { Repair, repairs_between }
import ./review { Review }
import ./rulebook { Rulebook }
import ./slips { Slip }

// `still_hidden` is how many slips of the same kind would be hidden after the repair.
pub data SlipRepair { repair: Repair, still_hidden: Int }

// Returns the cheapest first.
pub fn repairs_for(slip: Slip, lines: [Line], book: Rulebook) -> List<SlipRepair> {
  require slip.line < lines.size

  // Each makes the slip heard, costs what it says on her real code, makes no more of her lines
  // sound alike, and silences no more of them.
  claim every offer in result {
    offer.repair.tells_apart(lines[slip.line], slip.line_in(lines), book)
      and offer.repair.is_as_said(book, lines, Review(lines, book.clauses))
  }

  (line, slipped) = (lines[slip.line], slip.line_in(lines))
  var pair = Clash {}
  pair.spellings[line.written] = [0]
  pair.spellings[slipped.written] = [1]
  spellings =
    explain(pair, [read_line(line, book.clauses), read_line(slipped, book.clauses)]).spellings
  now = Review(lines, book.clauses)
  repairs_between(line, slipped, spellings[0], spellings[1], book, lines, now).map(repair => {
    clauses = book.with_clause(repair.clause).clauses
    SlipRepair { repair, still_hidden: count_hidden(slip.kind, lines, clauses) }
  })
}
