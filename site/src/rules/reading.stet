// A line as it would be spoken, piece by piece. line_reader.stet makes one.
import ./clauses { Target, parse_snippets }
import ./sounds { sound_of, word_by_word }
import ./tokens { Token }

// A long string's words after the third are its tail. This has the position of the clause that has
// won one, and the tokens where it starts and ends.
pub data Tail { clause: Int, start: Int, end: Int }

// What decides a piece's words. A clause is given by its position. The symbols in a long string may
// split its tail into several pieces, and those after the first are the `rest_of_tail`.
pub type Cover = uncovered | run(clause: Int) | tail(Tail) | rest_of_tail(Tail)

// A run of tokens that's spoken as one.
pub type Piece {
  pub readonly tokens: List<Token>,
  pub readonly words: List<Text>,
  pub readonly cover: Cover,
}
  claim if @cover is :uncovered { @words == @tokens.flat_map(token => token.words) }

pub fn Piece.new(take tokens: List<Token>, take words: List<Text>, cover: Cover) -> Piece {
  proved require if cover is :uncovered { words == tokens.flat_map(token => token.words) }

  Piece { tokens, words, cover }
}

// Most pieces are made here, after every key. The compiler shares the token's words only if they go
// straight from a list's item into the field. It would copy them for `new`, or from a lone Token.
pub fn Piece.uncovered(tokens: [Token], at: Int) -> Piece {
  require 0 <= at < tokens.size

  Piece { tokens: [tokens[at]], words: tokens[at].words, cover: :uncovered }
}

// The position of the clause that covers it.
pub fn Piece.clause(self) -> Int? {
  // The claims about usage, blame and silence go by this, so it has claims of its own.
  claim (result is none) == (@cover is :uncovered)
  claim if @cover is :run(position) { result == position }
  claim if @tail() is some(tail) { result == tail.clause }

  match @cover {
    :uncovered => none
    :run(clause) => clause
    :tail(tail) | :rest_of_tail(tail) => tail.clause
  }
}

pub fn Piece.tail(self) -> Tail? {
  match @cover {
    :uncovered | :run(_) => none
    :tail(tail) | :rest_of_tail(tail) => tail
  }
}

// A clause is used once for each run that it covers, and once for each tail.
pub fn Piece.begins_use(self) -> Bool { @cover is :run(_) | :tail(_) }

pub fn Piece.written(self) -> Text { @tokens.map(token => token.written).join("") }

pub fn Piece.full_words(self) -> List<Text> {
  claim result.size == full_word_count(@tokens)

  @tokens.flat_map(token => token.words)
}

// It builds no list, since all of the code is counted after every key.
pub fn Piece.full_count(self) -> Int {
  claim result == full_word_count(@tokens)

  @tokens.sum(token => token.words.size)
}

pub spec fn full_word_count(tokens: [Token]) -> Int { tokens.sum(token => token.words.size) }

// What a clause would have to apply to, to cover this piece.
pub fn Piece.target(self) -> Target {
  if @tail() is not none { return :long_strings }
  if parse_snippets(@written()) is some(snippets) { return :written(snippets) }
  match @tokens[0].kind {
    :indent => :indentation
    :spaces => :spaces
    else => :capitals
  }
}

// Returns the tokens where its clause's match starts and ends, if the piece starts at `at`.
pub fn Piece.span(self, at: Int) -> (Int, Int) {
  if @tail() is some(tail) { (tail.start, tail.end) } else { (at, at + @tokens.size) }
}

// This is the unspoken gap between two words.
pub fn Piece.is_pause(self) -> Bool { @words.is_empty() and @full_words().is_empty() }

pub fn Piece.is_no_indent(self) -> Bool { @tokens[0].is_no_indent() }

pub data Reading { written: Text, pieces: List<Piece> }

pub fn Reading.words(self) -> List<Text> {
  // No piece's words are left out of the line's.
  claim result.size == @pieces.sum(piece => piece.words.size)
  claim every piece in @pieces {
    every word in piece.words { result.has(word) }
  }

  @pieces.flat_map(piece => piece.words)
}

pub fn Reading.full_words(self) -> List<Text> {
  claim result.size == @pieces.sum(piece => full_word_count(piece.tokens))
  claim result == @pieces.flat_map(piece => piece.tokens.flat_map(token => token.words))

  @pieces.flat_map(piece => piece.full_words())
}

// One use of a clause, with the tokens where its match starts and ends. A rival only beats it by
// taking the `contested` token.
pub data Use { start: Int, end: Int, contested: Int }

pub fn Reading.uses(self) -> List<Use> {
  var found = List<Use>(), at = 0
  for piece in @pieces {
    next = at + piece.tokens.size
    match piece.cover {
      :run(_) => found.push(Use { start: at, end: next, contested: at })

      // A clause that takes a long string's words may leave the blanks before them.
      :tail(tail) => found.push(Use { start: tail.start, end: tail.end, contested: next - 1 })
      :uncovered | :rest_of_tail(_) => {}
    }

    at = next
  }

  found
}

pub fn Reading.sound(self) -> Text {
  claim result.bytes == spoken_sound_of(@pieces)

  proof word_by_word_of_parts(@pieces, piece => piece.words)
  sound_of(@words())
}

pub fn Reading.full_sound(self) -> Text {
  claim result.bytes == full_sound_of(@pieces)

  proof word_by_word_of_parts(@pieces, piece => piece.tokens.flat_map(token => token.words))
  sound_of(@full_words())
}

pub spec fn spoken_sound_of(pieces: [Piece]) -> [u8] {
  pieces.flat_map(piece => word_by_word(piece.words))
}

pub spec fn full_sound_of(pieces: [Piece]) -> [u8] {
  pieces.flat_map(piece => word_by_word(piece.tokens.flat_map(token => token.words)))
}

proof fn word_by_word_of_parts(pieces: [Piece], words_of: fn(Piece) -> [Text]) {
  claim word_by_word(pieces.flat_map(words_of))
    == pieces.flat_map(piece => word_by_word(words_of(piece)))

  if pieces.last() is some(last) {
    before = pieces[..pieces.size - 1]
    word_by_word_of_parts(before, words_of)
  }
}
