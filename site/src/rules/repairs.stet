// Searches for small changes to the clauses that would tell two lines apart.
import ./clashes { Clash }
import ./clauses { Clause, Depth, Neighbor, parse_snippets }
import ./findings { Spelling }
import ./lines { Line }
import ./reading { Piece, Reading, read_line }
import ./review { Review }
import ./rulebook { Rulebook }
import ./tokens { Token }

// Each candidate is tried on the whole sample, so only a line's first few differences give any.
const most_pieces = 4
const most_repairs = 5

// The clause is either a new exception, or one of hers that's now turned off. `cost` is the number
// of words that it adds to the sample.
pub data Repair { clause: Clause, cost: Int }

spec fn Repair.keeps_its_word(
  self,
  a: Int,
  b: Int,
  book: Rulebook,
  lines: [Line],
  now: Review,
) -> Bool {
  then = Review(lines, book.with_clause(@clause).clauses)
  0 <= a < then.readings.size
    and 0 <= b < then.readings.size
    and then.readings.size == now.readings.size
    and then.readings[a].sound() != then.readings[b].sound()
    and then.spoken_count == now.spoken_count + @cost
    and adds_no_clash(then, now)
    and adds_no_silence(then, book.with_clause(@clause).clauses, now, book.clauses)
}

pub spec fn Repair.tells_apart(self, a: Line, b: Line, book: Rulebook) -> Bool {
  clauses = book.with_clause(@clause).clauses
  read_line(a, clauses).sound() != read_line(b, clauses).sound()
}

// Whether it has this cost on these lines, makes no more of them sound alike, and silences no more.
pub spec fn Repair.is_as_said(self, book: Rulebook, lines: [Line], now: Review) -> Bool {
  then = Review(lines, book.with_clause(@clause).clauses)
  then.readings.size == now.readings.size
    and then.spoken_count == now.spoken_count + @cost
    and adds_no_clash(then, now)
    and adds_no_silence(then, book.with_clause(@clause).clauses, now, book.clauses)
}

// Returns the cheapest first. `now` is the review of these lines with the book as it is.
pub fn suggest_repairs(
  first: Spelling,
  other: Spelling,
  book: Rulebook,
  lines: [Line],
  now: Review,
) -> List<Repair> {
  require not first.lines.is_empty() and not other.lines.is_empty()
  claim every repair in result {
    repair.keeps_its_word(first.lines[0], other.lines[0], book, lines, now)
  }

  repairs_between(lines[first.lines[0]], lines[other.lines[0]], first, other, book, lines, now)
}

// Tells apart the lines `a` and `b`, which `first` and `other` explain. They needn't be among
// `lines`, on which the cost is counted.
pub fn repairs_between(
  a: Line,
  b: Line,
  first: Spelling,
  other: Spelling,
  book: Rulebook,
  lines: [Line],
  now: Review,
) -> List<Repair> {
  claim every repair in result {
    repair.tells_apart(a, b, book) and repair.is_as_said(book, lines, now)
  }

  in_first = other.differences.flat_map(it => it.first)
  in_other = other.differences.flat_map(it => it.other)
  var candidates = candidates_for(first.reading, in_first, a, book)
  candidates += candidates_for(other.reading, in_other, b, book)

  var repairs = List<Repair>()
  for clause in Set.of(candidates) {
    trial = book.with_clause(clause).clauses
    if read_line(a, trial).sound() == read_line(b, trial).sound() { continue }
    then = Review(lines, trial)
    if adds_no_clash(then, now) and adds_no_silence(then, trial, now, book.clauses) {
      repairs.push(Repair { clause, cost: then.spoken_count - now.spoken_count })
    }
  }

  best_few(repairs)
}

fn adds_no_clash(then: Review, now: Review) -> Bool {
  require then.readings.size == now.readings.size

  // No two distinct lines end up with the same wording, unless they already sound alike.
  claim if result {
    every a, first in then.readings {
      every b, second in then.readings {
        first.written == second.written
          or first.words() != second.words()
          or now.readings[a].sound() == now.readings[b].sound()
      }
    }
  }

  then.clashes.all(clash => is_known(clash, now))
}

fn is_known(clash: Clash, now: Review) -> Bool {
  sound = now.readings[clash.first_lines()[0]].sound()
  clash.spellings.all((_, lines) => lines.all(line => now.readings[line].sound() == sound))
}

// A clause that's turned off, or whose run is broken up by an exception, may uncover one that it
// overrode. `then` is by the `trial` clauses, and `now` by `hers`.
fn adds_no_silence(then: Review, trial: [Clause], now: Review, hers: [Clause]) -> Bool {
  require then.readings.size == now.readings.size

  // All that's under a Silence clause then is under one now.
  claim result == every at, reading in then.readings {
    every token: Token {
      if is_silenced(token, reading, trial) { is_silenced(token, now.readings[at], hers) }
    }
  }

  for at, reading in then.readings {
    (after, before) = (silenced_tokens(reading, trial), silenced_tokens(now.readings[at], hers))
    if after == before { continue }
    known = Set.of(before)
    if not after.all(token => known.has(token)) { return false }
  }

  true
}

spec fn is_silenced(token: Token, reading: Reading, clauses: [Clause]) -> Bool {
  any piece in reading.pieces {
    piece.tokens.has(token)
      and piece.clause is some(position)
      and clauses.get(position)?.effect == :silence
  }
}

fn silenced_tokens(reading: Reading, clauses: [Clause]) -> List<Token> {
  claim every token: Token { result.has(token) == is_silenced(token, reading, clauses) }

  var tokens = List<Token>()
  for piece in reading.pieces {
    if piece.clause is some(position) and clauses[position].effect == :silence {
      tokens.extend(piece.tokens)
    }
  }

  tokens
}

fn candidates_for(reading: Reading, differing: [Int], line: Line, book: Rulebook) -> List<Clause> {
  // No kind of piece is passed over: each is tried in full, and with its clause turned off.
  claim every at in differing[..min(differing.size, most_pieces)] {
    result.has(Clause { target: reading.pieces[at].target(), effect: :in_full })
      and every position, clause in book.clauses {
        if reading.pieces[at].clause == position { result.has(Clause { ..clause, is_on: false }) }
      }
  }

  var candidates = List<Clause>()
  for at in differing[..min(differing.size, most_pieces)] {
    candidates += exceptions(reading.pieces, at, line)
    if reading.pieces[at].clause is some(position) {
      candidates.push(Clause { ..book.clauses[position], is_on: false })
    }
  }

  candidates
}

// These all speak the piece at `at` in full, under conditions that hold where it is.
fn exceptions(pieces: [Piece], at: Int, line: Line) -> List<Clause> {
  wide = Clause { target: pieces[at].target(), effect: :in_full }
  (start, end) = pieces[at].span(pieces[..at].sum(it => it.tokens.size))
  previous = neighbor(line.tokens[..start].last_where(it => it.is_visible()))
  next = neighbor(line.tokens[end..].first_where(it => it.is_visible()))
  var found: List<Clause> = [
    wide,
    Clause { ..wide, previous },
    Clause { ..wide, next },
    Clause { ..wide, previous, next },
  ]
  if pieces[at].tokens.all(it => it.is_quoted()) { found.push(Clause { ..wide, quoting: :inside }) }
  if wide.target == :indentation {
    depth: Depth = if line.indent_width == 0 { :flush } else { :at_least(line.indent_width) }
    found.push(Clause { ..wide, depth })
  }

  found
}

// It's any name, and not just this one, so that the exception also helps with other code.
fn neighbor(token: read Token?) -> Neighbor {
  beside = token else return :edge
  match beside.kind {
    :name => :name
    :number => :number
    else => :written(parse_snippets(beside.written) else panic("a symbol is never blank"))
  }
}

// Keeps the cheapest exception for each target, unless turning a clause off does as well.
fn best_few(repairs: [Repair]) -> List<Repair> {
  claim every repair in result { repairs.has(repair) }

  var best = List<Repair>()
  for repair in repairs.sorted_by(it => (it.cost, intricacy(it.clause))) {
    is_repeat = repair.clause.is_on and best.any(it => it.clause.target == repair.clause.target)
    if not is_repeat and best.size < most_repairs { best.push(repair) }
  }

  best
}

fn intricacy(clause: Clause) -> Int {
  if not clause.is_on { return 0 }
  1 + [clause.previous, clause.next].count(it => it != :anything)
}
