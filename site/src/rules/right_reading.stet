// Says what a right reading is. None of this is run: the claims use it to judge line_reader.stet,
// so it mustn't call anything there.
import ./clauses { Clause, Effect }
import ./coverage { is_unmatched, matches, wins }
import ./effects { in_full, shortened }
import ./lines { Line }
import ./reading { Piece }
import ./tail_coverage { may_take, must_be_taken, words_before }
import ./tokens { Kind, Token }

// Whether this is the piece that the clauses ask for at the line's token `start`.
pub spec fn is_right_piece(piece: Piece, clauses: [Clause], line: Line, start: Int) -> Bool {
  end = start + piece.tokens.size
  0 <= start < end <= line.tokens.size
    and piece.tokens == line.tokens[start..end]
    and match piece.cover {
      :uncovered => not must_be_taken(clauses, line, start)
        and is_unmatched(clauses, line, start)
        and is_plain(piece, line.tokens[start])
      :run(position) => not must_be_taken(clauses, line, start)
        and wins(clauses, position, line, start, end)
        and says_what_is_asked(piece, clauses[position].effect, line)
      :tail(tail) | :rest_of_tail(tail) => may_take(tail, clauses, line, start)
        and (every at in start..end { may_take(tail, clauses, line, at) })
        and says_what_is_asked_of_a_tail(piece, clauses[tail.clause].effect)
    }
}

pub spec fn is_plain(piece: Piece, token: Token) -> Bool {
  piece.tokens.size == 1 and piece.tokens[0] == token and piece.words == token.words
}

spec fn says_what_is_asked(piece: Piece, effect: Effect, line: Line) -> Bool {
  match effect {
    :rename(words) => piece.words == words
    :silence => piece.words.is_empty()
    :shorten => piece.words == piece.tokens.flat_map(token => shortened(token, line))
    :in_full => piece.words == piece.tokens.flat_map(in_full)
  }
}

spec fn says_what_is_asked_of_a_tail(piece: Piece, effect: Effect) -> Bool {
  match effect {
    :rename(words) => if piece.cover is :tail(_) {
      piece.words == words
    } else {
      piece.words.is_empty()
    }
    :shorten => if piece.cover is :tail(_) {
      piece.words == ["more"]
    } else {
      piece.words.is_empty()
    }
    :silence => piece.words.is_empty()
    :in_full => piece.words == piece.tokens.flat_map(token => token.words)
  }
}

// Whether just those pieces are the rest of a tail that have the same tail as an earlier one.
pub spec fn begin_each_tail_once(pieces: [Piece]) -> Bool {
  every at, piece in pieces {
    (piece.cover is :rest_of_tail(_))
      == (piece.tail() is not none
        and any earlier in 0..at { pieces[earlier].tail() == piece.tail() })
  }
}

// Whether any clause matches a run of tokens that has this one in it. A column alone isn't enough,
// since "no indent" shares its column with the token after it.
pub spec fn is_covered(line: Line, kind: Kind, column: Int, clauses: [Clause]) -> Bool {
  any clause in clauses {
    any start in 0..line.tokens.size {
      any end in start + 1..=line.tokens.size {
        matches(clause, line, start, end) and any at in start..end {
          line.tokens[at].kind == kind and line.tokens[at].column == column
        }
      }
    }
  }
}

// Whether this token is one that a clause for long strings mustn't touch.
pub spec fn is_out_of_reach(tokens: [Token], at: Int) -> Bool {
  0 <= at < tokens.size
    and (tokens[at].enclosure is :unquoted | :backtick_block
      or words_before(tokens, at) < 3
      or tokens[at].kind is :symbol(_) | :indent)
}

pub spec fn is_heard_or_silenced(piece: Piece, clauses: [Clause]) -> Bool {
  if piece.words.is_empty() and any token in piece.tokens { not token.words.is_empty() } {
    piece.cover is :rest_of_tail(_) or any at, clause in clauses {
      piece.clause() == at and clause.is_on and clause.effect is :silence
    }
  } else {
    true
  }
}

pub spec fn token_count(pieces: [Piece]) -> Int { pieces.sum(piece => piece.tokens.size) }
