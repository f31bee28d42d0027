// Searches for small changes to the clauses that would tell two lines apart.
import ./clashes { Clash }
import ./clauses { Clause, Depth, Neighbor, Target, parse_snippets }
import ./findings { Spelling, differing_pieces }
import ./line_reader { read_line }
import ./lines { Line }
import ./reading { Piece, Reading }
import ./review { Review }
import ./rulebook { Rulebook }
import ./tokens { Token }

// Each change is tried on the whole sample, so only a line's first few differences give any.
const most_pieces = 4
const most_repairs = 5

// A repair adds an exception, or turns off her clause at this position.
pub type Change = add(Clause) | turn_off(position: Int, clause: Clause)

pub fn Change.made_in(self, book: Rulebook) -> Rulebook {
  claim if self is :add(exception) {
    any clause in result.clauses { clause.says_the_same_as(exception) }
  }

  claim every at, hers in book.clauses {
    if self == Change.turn_off(at, hers) {
      result.clauses.get(at) == Clause { ..hers, is_on: false }
    }
  }

  match self {
    :add(exception) => book.with_clause(exception)
    :turn_off(_, hers) => book.with_clause(Clause { ..hers, is_on: false })
  }
}

fn Change.target(self) -> Target {
  match self {
    :add(clause) | :turn_off(_, clause) => clause.target
  }
}

// `cost` is the number of words that it adds to the sample.
pub data Repair { change: Change, cost: Int }

// All that a repair promises. It tells `a` from `b`, has its cost on these lines, makes no more of
// them sound alike, and silences no more of them.
pub spec fn Repair.keeps_its_word(
  self,
  a: Line,
  b: Line,
  book: Rulebook,
  lines: [Line],
  now: Review,
) -> Bool {
  trial = @change.made_in(book).clauses
  then = Review(lines, trial)
  read_line(a, trial).sound() != read_line(b, trial).sound()
    and then.readings.size == now.readings.size
    and then.spoken_count == now.spoken_count + @cost
    and adds_no_clash(then, now)
    and adds_no_silence(then, trial, now, book.clauses)
}

// One of two lines to tell apart, as it's read now. `differing` has the positions of its pieces
// that the other lacks.
pub data Side { line: read Line, reading: read Reading, differing: List<Int> }

// Tells apart two spellings of one finding, the first of which is the finding's first.
pub fn suggest_repairs(
  first: Spelling,
  other: Spelling,
  book: Rulebook,
  lines: [Line],
  now: Review,
) -> List<Repair> {
  require not first.lines.is_empty() and not other.lines.is_empty()
  claim every repair in result {
    repair.keeps_its_word(lines[first.lines[0]], lines[other.lines[0]], book, lines, now)
  }

  (in_first, in_other) = differing_pieces(other.differences)
  a = Side { line: lines[first.lines[0]], reading: first.reading, differing: in_first }
  b = Side { line: lines[other.lines[0]], reading: other.reading, differing: in_other }
  repairs_between(a, b, book, lines, now)
}

// Returns the cheapest first. `a` and `b` needn't be among `lines`, on which the cost is counted.
// `now` is the review of `lines` with the book as it is.
pub fn repairs_between(
  a: Side,
  b: Side,
  book: Rulebook,
  lines: [Line],
  now: Review,
) -> List<Repair> {
  claim every repair in result { repair.keeps_its_word(a.line, b.line, book, lines, now) }

  var repairs = List<Repair>()
  for change in Set.of(changes_for(a, book) + changes_for(b, book)) {
    trial = change.made_in(book).clauses
    if read_line(a.line, trial).sound() == read_line(b.line, trial).sound() { continue }
    then = Review(lines, trial)
    if adds_no_clash(then, now) and adds_no_silence(then, trial, now, book.clauses) {
      repairs.push(Repair { change, cost: then.spoken_count - now.spoken_count })
    }
  }

  best_few(repairs)
}

fn adds_no_clash(then: Review, now: Review) -> Bool {
  require then.readings.size == now.readings.size

  // No two distinct lines end up with the same wording, unless they already sound alike.
  claim if result {
    every a, first in then.readings {
      every b, second in then.readings {
        first.written == second.written
          or first.words() != second.words()
          or now.readings[a].sound() == now.readings[b].sound()
      }
    }
  }

  then.clashes.all(clash => is_known(clash, now))
}

fn is_known(clash: Clash, now: Review) -> Bool {
  sound = now.readings[clash.first_lines()[0]].sound()
  clash.spellings.all((_, lines) => lines.all(line => now.readings[line].sound() == sound))
}

// A clause that's turned off, or whose run is broken up by an exception, may uncover one that it
// overrode. `then` is by the `trial` clauses, and `now` by `hers`.
fn adds_no_silence(then: Review, trial: [Clause], now: Review, hers: [Clause]) -> Bool {
  require then.readings.size == now.readings.size

  // All that's under a Silence clause then is under one now.
  claim result == every at, reading in then.readings {
    every token: Token {
      if is_silenced(token, reading, trial) { is_silenced(token, now.readings[at], hers) }
    }
  }

  for at, reading in then.readings {
    (after, before) = (silenced_tokens(reading, trial), silenced_tokens(now.readings[at], hers))
    if after == before { continue }
    known = Set.of(before)
    if not after.all(token => known.has(token)) { return false }
  }

  true
}

spec fn is_silenced(token: Token, reading: Reading, clauses: [Clause]) -> Bool {
  any piece in reading.pieces {
    piece.tokens.has(token)
      and piece.clause() is some(position)
      and clauses.get(position)?.effect == :silence
  }
}

fn silenced_tokens(reading: Reading, clauses: [Clause]) -> List<Token> {
  claim every token: Token { result.has(token) == is_silenced(token, reading, clauses) }

  var tokens = List<Token>()
  for piece in reading.pieces {
    if piece.clause() is some(position) and clauses[position].effect == :silence {
      tokens.extend(piece.tokens)
    }
  }

  tokens
}

fn changes_for(side: Side, book: Rulebook) -> List<Change> {
  // No kind of piece is passed over: each is tried in full, and with its clause turned off.
  claim every at in side.differing[..min(side.differing.size, most_pieces)] {
    result.has(Change.add(Clause { target: side.reading.pieces[at].target(), effect: :in_full }))
      and every position, clause in book.clauses {
        if side.reading.pieces[at].clause() == position {
          result.has(Change.turn_off(position, clause))
        }
      }
  }

  var changes = List<Change>()
  for at in side.differing[..min(side.differing.size, most_pieces)] {
    changes += exceptions(side.reading.pieces, at, side.line).map(clause => Change.add(clause))
    if side.reading.pieces[at].clause() is some(position) {
      changes.push(:turn_off(position, book.clauses[position]))
    }
  }

  changes
}

// These all speak the piece at `at` in full, under conditions that hold where it is.
fn exceptions(pieces: [Piece], at: Int, line: Line) -> List<Clause> {
  wide = Clause { target: pieces[at].target(), effect: :in_full }
  (start, end) = pieces[at].span(pieces[..at].sum(it => it.tokens.size))
  previous = neighbor(line.tokens[..start].last_where(it => it.is_visible()))
  next = neighbor(line.tokens[end..].first_where(it => it.is_visible()))
  var found: List<Clause> = [
    wide,
    Clause { ..wide, previous },
    Clause { ..wide, next },
    Clause { ..wide, previous, next },
  ]
  if pieces[at].tokens.all(it => it.is_quoted()) { found.push(Clause { ..wide, quoting: :inside }) }
  if wide.target == :indentation {
    depth: Depth = if line.indent_width == 0 { :flush } else { :at_least(line.indent_width) }
    found.push(Clause { ..wide, depth })
  }

  found
}

// It's any name, and not just this one, so that the exception also helps with other code.
fn neighbor(token: read Token?) -> Neighbor {
  beside = token else return :edge
  match beside.kind {
    :name => :name
    :number => :number
    else => :written(parse_snippets(beside.written) else panic("a symbol is never blank"))
  }
}

// Keeps the cheapest exception for each target, unless turning a clause off does as well.
fn best_few(repairs: [Repair]) -> List<Repair> {
  claim every repair in result { repairs.has(repair) }

  var best = List<Repair>()
  for repair in repairs.sorted_by(it => (it.cost, intricacy(it.change))) {
    is_repeat =
      repair.change is :add(exception) and best.any(it => it.change.target() == exception.target)
    if not is_repeat and best.size < most_repairs { best.push(repair) }
  }

  best
}

fn intricacy(change: Change) -> Int {
  match change {
    :turn_off(_, _) => 0
    :add(exception) => 1 + [exception.previous, exception.next].count(it => it != :anything)
  }
}
