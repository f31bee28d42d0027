// Decides which words the clauses for long strings take. A long string's words after the third are
// its tail.
import ./clauses { Clause }
import ./lines { Line }
import ./matching { fits_tail, winner }
import ./reading { Tail }
import ./tail_coverage {
  are_rightly_taken, goes_with, goes_with_free_word, is_in_won_tail, is_joined_to_outside, is_tail,
  is_word, matches_tail, may_take, must_be_taken, wins_tail, words_before,
}
import ./tokens { Token }

const words_kept = 3

// Returns the tail that takes each token, if one does.
pub fn find_tails(line: Line, clauses: [Clause]) -> List<Tail?> {
  claim result.size == line.tokens.size
  claim every at, taken in result {
    if taken is some(tail) {
      may_take(tail, clauses, line, at)
    } else {
      not must_be_taken(clauses, line, at)
    }
  }

  var tails: List<Tail?> = List.filled(line.tokens.size, none)
  if not clauses.any(clause => clause.target == :long_strings) { return tails }
  for start in 0..line.tokens.size {
    invariant tails.size == line.tokens.size and are_rightly_taken(tails, clauses, line)
    invariant every earlier in 0..start { are_taken_from(earlier, tails, clauses, line) }

    if not line.tokens[start].is_in_string() { continue }
    tail = tail_won_at(line, start, clauses) else continue
    take_words(edit tails, tail, line, clauses)
  }

  tails
}

// Whether all that's due is taken from the tail at `start`, if a clause has won one there.
spec fn are_taken_from(start: Int, tails: [Tail?], clauses: [Clause], line: Line) -> Bool {
  every at, taken in tails {
    if is_in_won_tail(clauses, line, start, at) and goes_with_free_word(clauses, line, at) {
      taken is not none
    }
  }
}

fn take_words(edit tails: List<Tail?>, tail: Tail, line: Line, clauses: [Clause]) {
  proved require tails.size == line.tokens.size
    and wins_tail(clauses, tail.clause, line, tail.start, tail.end)
  claim tails.size == line.tokens.size
  claim every at, taken in tails {
    taken == (old tails)[at] or (taken == tail and may_take(tail, clauses, line, at))
  }

  claim every at in tail.start..tail.end {
    if goes_with_free_word(clauses, line, at) { tails[at] == tail }
  }

  limit = closing_run_start(line, tail.start, clauses)
  for at in tail.start..tail.end {
    invariant words_before(line.tokens, at) >= 3

    if word_for(line.tokens, at) is some(word) and word < limit { tails[at] = tail }
  }
}

// The clause that covers the most wins, and then the one that's later in the list.
fn tail_won_at(line: Line, start: Int, clauses: [Clause]) -> Tail? {
  require 0 <= start < line.tokens.size
  claim if result is some(tail) {
    tail.start == start and wins_tail(clauses, tail.clause, line, start, tail.end)
  }

  claim every end in start + 1..=line.tokens.size {
    every position in 0..clauses.size {
      if wins_tail(clauses, position, line, start, end) { result?.end == end }
    }
  }

  end = try tail_end(line.tokens, start)
  clause = try last_to_fit(clauses, line, start, end)
  if winner(line, start, clauses) is some((rival, reach)) and (reach, rival) > (end, clause) {
    return none
  }

  Tail { clause, start, end }
}

fn last_to_fit(clauses: [Clause], line: Line, start: Int, end: Int) -> Int? {
  proved require is_tail(line.tokens, start, end)
  claim if result is some(at) {
    0 <= at < clauses.size and matches_tail(clauses[at], line, start, end)
  }

  claim every at in (result else -1) + 1..clauses.size {
    not matches_tail(clauses[at], line, start, end)
  }

  for at in reverse 0..clauses.size {
    if fits_tail(clauses[at], line, start, end) { return at }
  }

  none
}

// Returns where the tail ends that starts at this token, if one does.
fn tail_end(tokens: [Token], start: Int) -> Int? {
  require 0 <= start < tokens.size
  claim if result is some(end) { is_tail(tokens, start, end) }
  claim every end in start + 1..=tokens.size {
    if is_tail(tokens, start, end) { result == end }
  }

  if word_for(tokens, start) is none or (try tokens.get(start - 1)).kind is :capital | :spaces {
    return none
  }

  if not follows_kept_words(tokens, start) { return none }
  var end = start
  for at in start..string_end(tokens, start) {
    invariant start <= end <= at and (end == start or is_word(tokens[end - 1]))
    invariant every later in end..at { not is_word(tokens[later]) }

    if tokens[at].kind is :name | :number { end = at + 1 }
  }

  end
}

// It looks no further back than it has to, since it's asked about every word of a string.
fn follows_kept_words(tokens: [Token], start: Int) -> Bool {
  require 0 <= start <= tokens.size
  claim result == (words_before(tokens, start) == 3)

  var words = 0, at = start
  while at > 0 and tokens[at - 1].is_in_string() and words <= words_kept {
    at -= 1
    if tokens[at].kind is :name | :number { words += 1 }
  }

  words == words_kept
}

// Returns the position of the string's word that this token is, or that it goes with.
fn word_for(tokens: [Token], from: Int) -> Int? {
  require from >= 0
  claim if result is some(word) { goes_with(tokens, from, word) }
  claim every word in from..tokens.size {
    if goes_with(tokens, from, word) { result == word }
  }

  for at in from..tokens.size {
    if not tokens[at].is_in_string() { break }
    if tokens[at].kind is :name | :number { return at }
    if tokens[at].kind is not (:capital | :spaces) { break }
  }

  none
}

fn string_end(tokens: [Token], from: Int) -> Int {
  require 0 <= from <= tokens.size
  claim from <= result <= tokens.size and every at in from..result { tokens[at].is_in_string() }
  claim result == tokens.size or not tokens[result].is_in_string()

  var end = from
  while end < tokens.size and tokens[end].is_in_string() { end += 1 }
  end
}

// A clause for `done")` covers the closing mark, which would be read differently if `done` were
// taken from it. Returns where that run starts, or the first of the runs that overlap their way to
// it, since any of those decides whether it's reached.
fn closing_run_start(line: Line, from: Int, clauses: [Clause]) -> Int {
  require 0 <= from <= line.tokens.size
  claim from <= result
  claim every word in result..line.tokens.size {
    if every at in from..=word { line.tokens[at].is_in_string() } {
      is_joined_to_outside(clauses, line, word)
    }
  }

  // A snippet has at most two tokens for each of its bytes, which are a capital and a name.
  longest_run = 2 * (clauses.map(longest_snippet).max() else 0)
  close = string_end(line.tokens, from)
  var start = close
  for at in reverse from..close {
    if start - at > longest_run { break }
    if winner(line, at, clauses) is some((_, end)) and end > start { start = at }
  }

  start
}

fn longest_snippet(clause: Clause) -> Int {
  :written(snippets) = clause.target else return 0
  snippets.map(snippet => snippet.size).max() else 0
}
