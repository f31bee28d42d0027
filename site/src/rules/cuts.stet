// Decides which words the clauses for long strings take. A long string's words after the third are
// its tail. That isn't one run of tokens, since the symbols among those words are no part of it.
import ./clauses { Clause }
import ./lines { Line }
import ./matching { fits_tail, winner }
import ./tokens { Token }

const words_kept = 3

// The position of the clause that has won a tail, and the tokens where that tail starts and ends.
pub data Cut { clause: Int, start: Int, end: Int }

// Returns the cut that takes each token, if one does.
pub fn find_cuts(line: Line, clauses: [Clause]) -> List<Cut?> {
  var cuts: List<Cut?> = List.filled(line.tokens.size, none)
  if not clauses.any(clause => clause.target == :long_strings) { return cuts }
  for start in 0..line.tokens.size {
    if not line.tokens[start].is_quoted { continue }
    cut = cut_from(line, start, clauses) else continue
    limit = closing_run_start(line, start, clauses)
    for at in start..cut.end {
      if word_for(line.tokens, at) is some(word) and word < limit { cuts[at] = cut }
    }
  }

  cuts
}

// The clause that covers the most wins, and then the one that's later in the list.
fn cut_from(line: Line, start: Int, clauses: [Clause]) -> Cut? {
  end = try tail_end(line.tokens, start)
  clause = try clauses.find_last_where(it => fits_tail(it, line, start, end))
  if winner(line, start, clauses) is some((rival, reach)) and (reach, rival) > (end, clause) {
    return none
  }

  Cut { clause, start, end }
}

// Returns where the tail ends that starts at this token, if one does.
fn tail_end(tokens: [Token], start: Int) -> Int? {
  if word_for(tokens, start) is none or (try tokens.get(start - 1)).kind is :capital | :spaces {
    return none
  }

  if not follows_kept_words(tokens, start) { return none }
  var end = start
  for at in start..string_end(tokens, start) {
    if tokens[at].kind is :name | :number { end = at + 1 }
  }

  end
}

// It looks no further back than it has to, since it's asked about every word of a string.
fn follows_kept_words(tokens: [Token], start: Int) -> Bool {
  var words = 0, at = start
  while at > 0 and tokens[at - 1].is_quoted and words <= words_kept {
    at -= 1
    if tokens[at].kind is :name | :number { words += 1 }
  }

  words == words_kept
}

// Returns the position of the quoted word that this token is, or that it goes with.
fn word_for(tokens: [Token], from: Int) -> Int? {
  for at in from..tokens.size {
    if not tokens[at].is_quoted { break }
    if tokens[at].kind is :name | :number { return at }
    if tokens[at].kind is not (:capital | :spaces) { break }
  }

  none
}

fn string_end(tokens: [Token], from: Int) -> Int {
  var end = from
  while end < tokens.size and tokens[end].is_quoted { end += 1 }
  end
}

// A clause for `done")` covers the closing mark, which would be read differently if `done` were
// taken from it. Returns where that run starts, or the first of the runs that overlap their way to
// it, since any of those decides whether it's reached.
fn closing_run_start(line: Line, from: Int, clauses: [Clause]) -> Int {
  // A snippet has at most two tokens for each of its bytes, which are a capital and a name.
  longest_run = 2 * (clauses.map(longest_snippet).max() else 0)
  close = string_end(line.tokens, from)
  var start = close
  for at in reverse from..close {
    if start - at > longest_run { break }
    if winner(line, at, clauses) is some((_, end)) and end > start { start = at }
  }

  start
}

fn longest_snippet(clause: Clause) -> Int {
  :written(snippets) = clause.target else return 0
  snippets.map(snippet => snippet.size).max() else 0
}
