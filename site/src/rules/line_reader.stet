// Applies the clauses to a line, which gives the words that would be spoken.
import ./clauses { Clause, Effect }
import ./effects { in_full, shortened }
import ./lines { Line }
import ./matching { winner }
import ./reading { Piece, Reading, Tail, full_word_count }
import ./right_reading {
  begin_each_tail_once, is_covered, is_heard_or_silenced, is_out_of_reach, is_plain, is_right_piece,
  token_count,
}
import ./symbols { full_name, is_symbol_at }
import ./tail_coverage { are_rightly_taken, may_take, must_be_taken }
import ./tails { find_tails }
import ./tokens { Token }

pub fn read_line(line: Line, clauses: [Clause]) -> Reading {
  claim result.written == line.written

  // The pieces make up the whole line, and each has the words that the winning clause asks for.
  claim result.pieces.flat_map(piece => piece.tokens) == line.tokens
  claim every at, piece in result.pieces {
    is_right_piece(piece, clauses, line, token_count(result.pieces[..at]))
  }

  claim begin_each_tail_once(result.pieces)

  // A clause for long strings never covers a string's first three words, anything outside quotes or
  // between backticks on different lines, a symbol or the indentation.
  claim every at, piece in result.pieces {
    start = token_count(result.pieces[..at])
    if piece.clause() is some(position) and clauses.get(position)?.target == :long_strings {
      every token in start..start + piece.tokens.size { not is_out_of_reach(line.tokens, token) }
    }
  }

  claim result.pieces.sum(piece => full_word_count(piece.tokens)) == full_word_count(line.tokens)
  claim if every clause in clauses { not clause.is_on } {
    result.pieces.sum(piece => piece.words.size) == full_word_count(line.tokens)
  }

  // A symbol that no clause covers is always spoken, by its full name.
  claim every column, c in line.written.char_list() {
    if is_symbol_at(line.written.char_list(), column)
        and not is_covered(line, :symbol(c), column, clauses) {
      any piece in result.pieces {
        piece.tokens.size == 1 and piece.tokens[0].column == column and piece.words == full_name(c)
      }
    }
  }

  Reading { written: line.written, pieces: split_into_pieces(line, clauses) }
}

fn split_into_pieces(line: Line, clauses: [Clause]) -> List<Piece> {
  // No token is dropped, repeated or moved.
  claim result.flat_map(piece => piece.tokens) == line.tokens
  claim every at, piece in result {
    is_right_piece(piece, clauses, line, token_count(result[..at]))
  }

  claim result.sum(piece => full_word_count(piece.tokens)) == full_word_count(line.tokens)
  claim begin_each_tail_once(result)
  claim every at, token in line.tokens {
    is_covered(line, token.kind, token.column, clauses)
      or (any tail: Tail { may_take(tail, clauses, line, at) })
      or any piece in result { is_plain(piece, token) }
  }

  // Nothing goes quiet unless a clause that's turned on asks for just that, or has already spoken
  // for the same long string.
  claim every piece in result { is_heard_or_silenced(piece, clauses) }

  tails = find_tails(line, clauses)
  var pieces = List<Piece>(), at = 0, begun = Set<Tail>()
  while at < line.tokens.size {
    invariant at == token_count(pieces)
    invariant pieces.sum(piece => full_word_count(piece.tokens))
      == full_word_count(line.tokens[..at])
    invariant begin_each_tail_once(pieces)
    invariant every tail: Tail {
      begun.has(tail) == any piece in pieces { piece.tail() == tail }
    }

    invariant every done, token in line.tokens[..at] {
      tails[done] is not none
        or is_covered(line, token.kind, token.column, clauses)
        or any piece in pieces { is_plain(piece, token) }
    }

    piece = match tails[at] {
      some(tail) => tail_piece(line, at, tails, clauses, begun.add(tail))
      none => next_piece(line, at, clauses)
    }

    at += piece.tokens.size
    pieces.push(piece)
  }

  pieces
}

fn next_piece(line: Line, at: Int, clauses: [Clause]) -> Piece {
  require 0 <= at < line.tokens.size
  proved require not must_be_taken(clauses, line, at)
  claim is_right_piece(result, clauses, line, at) and result.cover is :uncovered | :run(_)
  claim is_heard_or_silenced(result, clauses)

  (position, end) = winner(line, at, clauses) else return Piece.uncovered(line.tokens, at)
  tokens = line.tokens[at..end]
  Piece(tokens, speak(clauses[position].effect, tokens, line), :run(position))
}

// The tokens that the tail takes from `at` on, up to the next that it doesn't.
fn tail_piece(line: Line, at: Int, tails: [Tail?], clauses: [Clause], is_first: Bool) -> Piece {
  proved require 0 <= at < tails.size == line.tokens.size
    and are_rightly_taken(tails, clauses, line)
  claim is_right_piece(result, clauses, line, at)
    and result.tail() == tails[at]
    and (result.cover is :rest_of_tail(_)) == not is_first
  claim every taken in at..at + result.tokens.size { tails[taken] is not none }
  claim is_heard_or_silenced(result, clauses)

  tail = tails[at] else panic("no tail takes this token")
  var end = at + 1
  while end < tails.size and tails[end] == tail { end += 1 }
  tokens = line.tokens[at..end]
  words: List<Text> = match clauses[tail.clause].effect {
    :in_full => tokens.flat_map(token => token.words)
    :rename(hers) if is_first => hers
    :shorten if is_first => ["more"]
    else => []
  }

  Piece(tokens, words, if is_first { :tail(tail) } else { :rest_of_tail(tail) })
}

fn speak(effect: Effect, tokens: [Token], line: Line) -> List<Text> {
  match effect {
    :rename(words) => words
    :shorten => tokens.flat_map(token => shortened(token, line))
    :silence => []
    :in_full => tokens.flat_map(in_full)
  }
}
