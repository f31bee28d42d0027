// Applies the clauses to a line, which gives the words that would be spoken.
import ./clauses { Clause, Effect, Target, parse_snippets }
import ./coverage { is_unmatched, matches, wins }
import ./lines { Line }
import ./matching { winner }
import ./sounds { sound_of, word_by_word }
import ./symbols { full_name, is_symbol_at, short_name }
import ./tail_coverage { are_rightly_taken, may_take, must_be_taken, words_before }
import ./tails { find_tails }
import ./tokens { Kind, Token }

const short_name_letters = 4

// The position of the clause that has won a tail, and the tokens where that tail starts and ends.
pub data Tail { clause: Int, start: Int, end: Int }

// What decides a piece's words. A clause is given by its position. The symbols in a long string may
// split its tail into several pieces, and those after the first are the `rest_of_tail`.
pub type Cover = uncovered | run(clause: Int) | tail(Tail) | rest_of_tail(Tail)

// A run of tokens that's spoken as one.
pub type Piece {
  pub readonly tokens: List<Token>,
  pub readonly words: List<Text>,
  pub readonly cover: Cover,
}
  claim if @cover is :uncovered { @words == @tokens.flat_map(token => token.words) }

// The position of the clause that covers it.
pub fn Piece.clause(self) -> Int? {
  match @cover {
    :uncovered => none
    :run(clause) => clause
    :tail(tail) | :rest_of_tail(tail) => tail.clause
  }
}

pub fn Piece.tail(self) -> Tail? {
  match @cover {
    :uncovered | :run(_) => none
    :tail(tail) | :rest_of_tail(tail) => tail
  }
}

// A clause is used once for each run that it covers, and once for each tail.
pub fn Piece.begins_use(self) -> Bool { @cover is :run(_) | :tail(_) }

pub fn Piece.written(self) -> Text { @tokens.map(token => token.written).join("") }

pub fn Piece.full_words(self) -> List<Text> {
  claim result.size == full_word_count(@tokens)

  @tokens.flat_map(token => token.words)
}

pub spec fn full_word_count(tokens: [Token]) -> Int { tokens.sum(token => token.words.size) }

// What a clause would have to apply to, to cover this piece.
pub fn Piece.target(self) -> Target {
  if @tail() is not none { return :long_strings }
  if parse_snippets(@written()) is some(snippets) { return :written(snippets) }
  match @tokens[0].kind {
    :indent => :indentation
    :spaces => :spaces
    else => :capitals
  }
}

// Returns the tokens where its clause's match starts and ends, if the piece starts at `at`.
pub fn Piece.span(self, at: Int) -> (Int, Int) {
  if @tail() is some(tail) { (tail.start, tail.end) } else { (at, at + @tokens.size) }
}

// This is the unspoken gap between two words.
pub fn Piece.is_pause(self) -> Bool { @words.is_empty() and @full_words().is_empty() }

pub fn Piece.is_no_indent(self) -> Bool { @tokens[0].is_no_indent() }

pub data Reading { written: Text, pieces: List<Piece> }

pub fn Reading.words(self) -> List<Text> {
  // No piece's words are left out of the line's.
  claim result.size == @pieces.sum(piece => piece.words.size)
  claim every piece in @pieces {
    every word in piece.words { result.has(word) }
  }

  @pieces.flat_map(piece => piece.words)
}

pub fn Reading.full_words(self) -> List<Text> {
  claim result.size == @pieces.sum(piece => full_word_count(piece.tokens))
  claim result == @pieces.flat_map(piece => piece.tokens.flat_map(token => token.words))

  @pieces.flat_map(piece => piece.full_words())
}

// One use of a clause, with the tokens where its match starts and ends. A rival only beats it by
// taking the `contested` token.
pub data Use { start: Int, end: Int, contested: Int }

pub fn Reading.uses(self) -> List<Use> {
  var found = List<Use>(), at = 0
  for piece in @pieces {
    next = at + piece.tokens.size
    match piece.cover {
      :run(_) => found.push(Use { start: at, end: next, contested: at })

      // A clause that takes a long string's words may leave the blanks before them.
      :tail(tail) => found.push(Use { start: tail.start, end: tail.end, contested: next - 1 })
      :uncovered | :rest_of_tail(_) => {}
    }

    at = next
  }

  found
}

pub fn Reading.sound(self) -> Text {
  claim result.bytes == spoken_sound_of(@pieces)

  proof word_by_word_of_parts(@pieces, piece => piece.words)
  sound_of(@words())
}

pub fn Reading.full_sound(self) -> Text {
  claim result.bytes == full_sound_of(@pieces)

  proof word_by_word_of_parts(@pieces, piece => piece.tokens.flat_map(token => token.words))
  sound_of(@full_words())
}

pub spec fn spoken_sound_of(pieces: [Piece]) -> [u8] {
  pieces.flat_map(piece => word_by_word(piece.words))
}

pub spec fn full_sound_of(pieces: [Piece]) -> [u8] {
  pieces.flat_map(piece => word_by_word(piece.tokens.flat_map(token => token.words)))
}

proof fn word_by_word_of_parts(pieces: [Piece], words_of: fn(Piece) -> [Text]) {
  claim word_by_word(pieces.flat_map(words_of))
    == pieces.flat_map(piece => word_by_word(words_of(piece)))

  if pieces.last() is some(last) {
    before = pieces[..pieces.size - 1]
    word_by_word_of_parts(before, words_of)
  }
}

// Whether any clause matches a run of tokens that has this one in it. A column alone isn't enough,
// since "no indent" shares its column with the token after it.
spec fn is_covered(line: Line, kind: Kind, column: Int, clauses: [Clause]) -> Bool {
  any clause in clauses {
    any start in 0..line.tokens.size {
      any end in start + 1..=line.tokens.size {
        matches(clause, line, start, end) and any at in start..end {
          line.tokens[at].kind == kind and line.tokens[at].column == column
        }
      }
    }
  }
}

spec fn Piece.is_plain(self, token: Token) -> Bool {
  @tokens.size == 1 and @tokens[0] == token and @words == token.words
}

// Whether this is the piece that the clauses ask for at the line's token `start`.
pub spec fn Piece.follows(self, clauses: [Clause], line: Line, start: Int) -> Bool {
  end = start + @tokens.size
  0 <= start < end <= line.tokens.size and @tokens == line.tokens[start..end] and match @cover {
    :uncovered => not must_be_taken(clauses, line, start)
      and is_unmatched(clauses, line, start)
      and @is_plain(line.tokens[start])
    :run(position) => not must_be_taken(clauses, line, start)
      and wins(clauses, position, line, start, end)
      and @says_what_is_asked(clauses[position].effect, line)
    :tail(tail) | :rest_of_tail(tail) => may_take(tail, clauses, line, start)
      and (every at in start..end { may_take(tail, clauses, line, at) })
      and @says_what_is_asked_of_a_tail(clauses[tail.clause].effect)
  }
}

spec fn Piece.says_what_is_asked_of_a_tail(self, effect: Effect) -> Bool {
  match effect {
    :rename(words) => if @cover is :tail(_) { @words == words } else { @words.is_empty() }
    :shorten => if @cover is :tail(_) { @words == ["more"] } else { @words.is_empty() }
    :silence => @words.is_empty()
    :in_full => @words == @tokens.flat_map(token => token.words)
  }
}

// Whether just those pieces are the rest of a tail that have the same tail as an earlier one.
spec fn begin_each_tail_once(pieces: [Piece]) -> Bool {
  every at, piece in pieces {
    (piece.cover is :rest_of_tail(_))
      == (piece.tail() is not none
        and any earlier in 0..at { pieces[earlier].tail() == piece.tail() })
  }
}

// Whether this token is one that a clause for long strings mustn't touch.
spec fn is_out_of_reach(tokens: [Token], at: Int) -> Bool {
  0 <= at < tokens.size
    and (tokens[at].enclosure is :unquoted | :backtick_block
      or words_before(tokens, at) < 3
      or tokens[at].kind is :symbol(_) | :indent)
}

spec fn Piece.says_what_is_asked(self, effect: Effect, line: Line) -> Bool {
  match effect {
    :rename(words) => @words == words
    :silence => @words.is_empty()
    :shorten => @words == @tokens.flat_map(token => shortened(token, line))
    :in_full => @words == @tokens.flat_map(in_full)
  }
}

pub spec fn token_count(pieces: [Piece]) -> Int { pieces.sum(piece => piece.tokens.size) }

pub fn read_line(line: Line, clauses: [Clause]) -> Reading {
  claim result.written == line.written

  // The pieces make up the whole line, and each has the words that the winning clause asks for.
  claim result.pieces.flat_map(piece => piece.tokens) == line.tokens
  claim every at, piece in result.pieces {
    piece.follows(clauses, line, token_count(result.pieces[..at]))
  }

  claim begin_each_tail_once(result.pieces)

  // A clause for long strings never covers a string's first three words, anything outside quotes or
  // between backticks on different lines, a symbol or the indentation.
  claim every at, piece in result.pieces {
    start = token_count(result.pieces[..at])
    if piece.clause() is some(position) and clauses.get(position)?.target == :long_strings {
      every token in start..start + piece.tokens.size { not is_out_of_reach(line.tokens, token) }
    }
  }

  claim result.pieces.sum(piece => full_word_count(piece.tokens)) == full_word_count(line.tokens)
  claim if every clause in clauses { not clause.is_on } {
    result.pieces.sum(piece => piece.words.size) == full_word_count(line.tokens)
  }

  // A symbol that no clause covers is always spoken, by its full name.
  claim every column, c in line.written.char_list() {
    if is_symbol_at(line.written.char_list(), column)
        and not is_covered(line, :symbol(c), column, clauses) {
      any piece in result.pieces {
        piece.tokens.size == 1 and piece.tokens[0].column == column and piece.words == full_name(c)
      }
    }
  }

  Reading { written: line.written, pieces: split_into_pieces(line, clauses) }
}

fn split_into_pieces(line: Line, clauses: [Clause]) -> List<Piece> {
  // No token is dropped, repeated or moved.
  claim result.flat_map(piece => piece.tokens) == line.tokens
  claim every at, piece in result { piece.follows(clauses, line, token_count(result[..at])) }
  claim result.sum(piece => full_word_count(piece.tokens)) == full_word_count(line.tokens)
  claim begin_each_tail_once(result)
  claim every at, token in line.tokens {
    is_covered(line, token.kind, token.column, clauses)
      or (any tail: Tail { may_take(tail, clauses, line, at) })
      or any piece in result { piece.is_plain(token) }
  }

  // Nothing goes quiet unless a clause that's turned on asks for just that, or has already spoken
  // for the same long string.
  claim every piece in result { piece.is_heard_or_silenced(clauses) }

  tails = find_tails(line, clauses)
  var pieces = List<Piece>(), at = 0, begun = Set<Tail>()
  while at < line.tokens.size {
    invariant at == token_count(pieces)
    invariant pieces.sum(piece => full_word_count(piece.tokens))
      == full_word_count(line.tokens[..at])
    invariant begin_each_tail_once(pieces)
    invariant every tail: Tail {
      begun.has(tail) == any piece in pieces { piece.tail() == tail }
    }

    invariant every done, token in line.tokens[..at] {
      tails[done] is not none
        or is_covered(line, token.kind, token.column, clauses)
        or any piece in pieces { piece.is_plain(token) }
    }

    piece = match tails[at] {
      some(tail) => tail_piece(line, at, tails, clauses, begun.add(tail))
      none => next_piece(line, at, clauses)
    }

    at += piece.tokens.size
    pieces.push(piece)
  }

  pieces
}

spec fn Piece.is_heard_or_silenced(self, clauses: [Clause]) -> Bool {
  if @words.is_empty() and any token in @tokens { not token.words.is_empty() } {
    @cover is :rest_of_tail(_) or any at, clause in clauses {
      @clause() == at and clause.is_on and clause.effect is :silence
    }
  } else {
    true
  }
}

fn next_piece(line: Line, at: Int, clauses: [Clause]) -> Piece {
  require 0 <= at < line.tokens.size
  proved require not must_be_taken(clauses, line, at)
  claim result.follows(clauses, line, at) and result.cover is :uncovered | :run(_)
  claim result.is_heard_or_silenced(clauses)

  (position, end) = winner(line, at, clauses)
    else return Piece { tokens: [line.tokens[at]], words: line.tokens[at].words, cover: :uncovered }

  tokens = line.tokens[at..end]
  Piece { tokens, words: speak(clauses[position].effect, tokens, line), cover: :run(position) }
}

// The tokens that the tail takes from `at` on, up to the next that it doesn't.
fn tail_piece(line: Line, at: Int, tails: [Tail?], clauses: [Clause], is_first: Bool) -> Piece {
  proved require 0 <= at < tails.size == line.tokens.size
    and are_rightly_taken(tails, clauses, line)
  claim result.follows(clauses, line, at)
    and result.tail() == tails[at]
    and (result.cover is :rest_of_tail(_)) == not is_first
  claim every taken in at..at + result.tokens.size { tails[taken] is not none }
  claim result.is_heard_or_silenced(clauses)

  tail = tails[at] else panic("no tail takes this token")
  var end = at + 1
  while end < tails.size and tails[end] == tail { end += 1 }
  tokens = line.tokens[at..end]
  words: List<Text> = match clauses[tail.clause].effect {
    :in_full => tokens.flat_map(token => token.words)
    :rename(hers) if is_first => hers
    :shorten if is_first => ["more"]
    else => []
  }

  Piece { tokens, words, cover: if is_first { :tail(tail) } else { :rest_of_tail(tail) } }
}

fn speak(effect: Effect, tokens: [Token], line: Line) -> List<Text> {
  match effect {
    :rename(words) => words
    :shorten => tokens.flat_map(token => shortened(token, line))
    :silence => []
    :in_full => tokens.flat_map(in_full)
  }
}

fn shortened(token: Token, line: Line) -> List<Text> {
  claim if token.kind is :symbol(symbol) { result == short_name(symbol) }

  // No digit of a number is lost.
  claim if token.kind == :number { result == token.words }

  match token.kind {
    :symbol(symbol) => short_name(symbol)
    :name => token.words.map(word => "{word.first_chars(short_name_letters)}")
    :number => token.words
    :capital => ["cap"]
    :spaces => if token.words.is_empty() { [] } else { ["space"] }
    :indent => ["{line.indent_width}"]
  }
}

// This is how a lone space, which is usually just a pause, can be heard.
fn in_full(token: Token) -> List<Text> {
  claim not result.is_empty()
    and (result == token.words or (token.words.is_empty() and result == ["space"]))

  if token.words.is_empty() { ["space"] } else { token.words }
}
