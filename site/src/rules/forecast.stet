// Says what a clause would do to the sample, before it's saved.
import ./clashes { Clash }
import ./clauses { Clause }
import ./hidden { Group, newly_hidden, total }
import ./lines { Line }
import ./reading { Reading }
import ./review { Review, Usage }
import ./rulebook { Rulebook }
import ./sentences { kind_name, lines_phrase, listed, summary, usage_sentence, wording }

const most_warnings = 3
const most_kinds = 3

pub data Forecast { notes: List<Text> = [], warnings: List<Text> = [] }

// `now` is the review of these lines with the book as it is.
pub fn foresee(clause: Clause, book: Rulebook, lines: [Line], now: Review) -> Forecast {
  trial = book.with_clause(Clause { ..clause, is_on: true })
  position = book.position(clause.id) else book.clauses.size
  then = Review(lines, trial.clauses)

  var notes = List<Text>()
  if not clause.is_on {
    notes.push("This clause is turned off. Here is what it does when it's on.")
  }

  notes.push(usage_sentence(then.usage().get(position) else Usage {}))
  if then.readings.find_where(it => it.pieces.any(piece => piece.clause() == position))
      is some(line) {
    notes.push("Line {line + 1} would be: {wording(then.readings[line].words())}.")
  } else {
    ways = ways_beaten(Review(lines, [trial.clauses[position]]), then)
    if not ways.is_empty() {
      notes.push("Wherever it matches, another clause wins by {ways.join(" or ")}.")
    }
  }

  notes.push("In all: {summary(then)}")
  Forecast { notes, warnings: warnings(then.clashes.filter_map(clash => new_pair(clash, now))) }
}

// This takes longer, so it's worked out apart. `now` has the slips that the book hides as it is.
pub fn foresee_slips(clause: Clause, book: Rulebook, code: Str, now: [Group]) -> Forecast {
  groups = newly_hidden(code, book.with_clause(Clause { ..clause, is_on: true }).clauses, now)
  if groups.is_empty() { return Forecast { notes: ["It would hide no more slips."] } }

  var kinds = groups[..min(groups.size, most_kinds)].map(group => kind_name(group.kind))
  if groups.size > most_kinds {
    kinds.push((groups.size - most_kinds).with_noun("more kind", "more kinds"))
  }

  count = total(groups).with_noun("slip", "slips")
  Forecast { warnings: ["It would start to hide {count}, of {listed(kinds, "and")}."] }
}

// `alone` is the review with just this clause, which wins nowhere among the others.
fn ways_beaten(alone: Review, among_others: Review) -> List<Text> {
  var ways = Set<Text>()
  for line, reading in alone.readings {
    winners = piece_spans(among_others.readings[line])
    for use in reading.uses() {
      ways.add(match winners[use.contested] {
        (start, _) if start < use.start => "starting further left"
        (_, end) if end > use.end => "being longer"
        else => "coming later in the list"
      })
    }
  }

  ways.keys()
}

// For each of a line's tokens, returns where its piece's match starts and ends.
fn piece_spans(reading: Reading) -> List<(Int, Int)> {
  var found = List<(Int, Int)>()
  for piece in reading.pieces {
    found += List.filled(piece.tokens.size, piece.span(found.size))
  }

  found
}

fn warnings(pairs: [List<Int>]) -> List<Text> {
  shown = pairs[..min(pairs.size, most_warnings)]
  var texts = shown.map(pair => "{lines_phrase(pair)} would start to sound alike.")
  if pairs.size > shown.size {
    texts.push("So would {(pairs.size - shown.size).with_noun("more set", "more sets")}.")
  }

  texts
}

// Finds two distinct lines in the clash that can be told apart now. If there are any, some such
// pair has the first line of one of the first two spellings in it, so only those are tried.
fn new_pair(clash: Clash, now: Review) -> List<Int>? {
  spellings = clash.spellings.values()
  for anchor in [spellings[0][0], spellings[1][0]] {
    (written, sound) = (now.readings[anchor].written, now.readings[anchor].sound())
    for other, lines in clash.spellings {
      if other != written
          and lines.first_where(at => now.readings[at].sound() != sound) is some(line) {
        return [anchor, line].sorted()
      }
    }
  }

  none
}
