// Says what it means for a clause to match a long string. The string's words after the third are
// its tail. That isn't one run of tokens, since the symbols among those words are no part of it.
// None of this is run: the claims use it to judge tails.stet, so it mustn't call anything there.
import ./clauses { Clause }
import ./coverage { matches, meets_conditions }
import ./lines { Line }
import ./reading { Tail }
import ./tokens { Token }

// Whether the clause is for long strings, and matches the tail from `start` up to `end`.
pub spec fn matches_tail(clause: Clause, line: Line, start: Int, end: Int) -> Bool {
  clause.is_on
    and clause.target == :long_strings
    and is_tail(line.tokens, start, end)
    and meets_conditions(clause, line, start, end)
}

// No clause covers more from the tail's start, and no later one covers as much.
pub spec fn wins_tail(clauses: [Clause], position: Int, line: Line, start: Int, end: Int) -> Bool {
  0 <= position < clauses.size
    and matches_tail(clauses[position], line, start, end)
    and every other, rival in clauses {
      (other <= position or not matches_tail(rival, line, start, end))
        and every other_end in start + 1..=line.tokens.size {
          if matches(rival, line, start, other_end) {
            other_end < end or (other_end == end and other <= position)
          }
        }
    }
}

// A tail starts with the first token that goes with a string's fourth word, and ends with its last
// word.
pub spec fn is_tail(tokens: [Token], start: Int, end: Int) -> Bool {
  0 < start < end <= tokens.size
    and words_before(tokens, start) == 3
    and is_after_third_word(tokens, start)
    and tokens[start - 1].kind is not (:capital | :spaces)
    and (every at in start..end { tokens[at].is_in_string() })
    and is_word(tokens[end - 1])
    and every later in end..tokens.size {
      not is_word(tokens[later]) or any at in end..=later { not tokens[at].is_in_string() }
    }
}

// Whether this token is a word after its string's third, or goes with one.
pub spec fn is_after_third_word(tokens: [Token], at: Int) -> Bool {
  words_before(tokens, at) >= 3 and any word in at..tokens.size { goes_with(tokens, at, word) }
}

// How many words there are in the part of a string that ends just before this token.
pub spec fn words_before(tokens: [Token], at: Int) -> Int {
  claim result >= 0

  if at <= 0 or at > tokens.size or not tokens[at - 1].is_in_string() { return 0 }
  words_before(tokens, at - 1) + if is_word(tokens[at - 1]) { 1 } else { 0 }
}

// Whether the token at `at` is this word of a string, or one of the capitals and blanks just
// before it.
pub spec fn goes_with(tokens: [Token], at: Int, word: Int) -> Bool {
  0 <= at <= word < tokens.size
    and is_word(tokens[word])
    and tokens[word].is_in_string()
    and every lead in at..word {
      tokens[lead].is_in_string() and tokens[lead].kind is :capital | :spaces
    }
}

pub spec fn is_word(token: Token) -> Bool { token.kind is :name | :number }

// Whether its clause has won its tail, and this token is one of that tail's words or goes with one.
pub spec fn may_take(tail: Tail, clauses: [Clause], line: Line, at: Int) -> Bool {
  wins_tail(clauses, tail.clause, line, tail.start, tail.end)
    and tail.start <= at < tail.end
    and is_after_third_word(line.tokens, at)
}

// Whether each token that's taken may be.
pub spec fn are_rightly_taken(tails: [Tail?], clauses: [Clause], line: Line) -> Bool {
  every at, taken in tails {
    if taken is some(tail) { may_take(tail, clauses, line, at) }
  }
}

// Whether some clause that has won a tail has to take this token.
pub spec fn must_be_taken(clauses: [Clause], line: Line, at: Int) -> Bool {
  (any start in 0..=at { is_in_won_tail(clauses, line, start, at) })
    and goes_with_free_word(clauses, line, at)
}

pub spec fn goes_with_free_word(clauses: [Clause], line: Line, at: Int) -> Bool {
  any word in at..line.tokens.size {
    goes_with(line.tokens, at, word) and not is_joined_to_outside(clauses, line, word)
  }
}

pub spec fn is_in_won_tail(clauses: [Clause], line: Line, start: Int, at: Int) -> Bool {
  start <= at and any end in at + 1..=line.tokens.size {
    any position in 0..clauses.size { wins_tail(clauses, position, line, start, end) }
  }
}

// Whether the clauses' runs join each token to the next, from this one to some token outside
// its string.
pub spec fn is_joined_to_outside(clauses: [Clause], line: Line, from: Int) -> Bool {
  0 <= from and any outside in from + 1..line.tokens.size {
    not line.tokens[outside].is_in_string()
      and every at in from..outside { is_joined_to_next(clauses, line, at) }
  }
}

pub spec fn is_joined_to_next(clauses: [Clause], line: Line, at: Int) -> Bool {
  any clause in clauses {
    any start in 0..=at {
      any end in at + 2..=line.tokens.size { matches(clause, line, start, end) }
    }
  }
}
