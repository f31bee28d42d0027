// Decides which tokens a clause covers.
import ./clauses { Clause, Depth, Neighbor, Quoting, Target }
import ./coverage {
  comes_after, comes_before, ends_at, is_target, is_unmatched, matches, spells, text_of, wins,
}
import ./lines { Line }
import ./tail_coverage { is_tail, matches_tail }
import ./tokens { Token }

type Side = left | right

// The clause that covers the most wins, and then the one that's later in the list. Returns its
// position, and where its run of tokens ends.
pub fn winner(line: Line, at: Int, clauses: [Clause]) -> (Int, Int)? {
  require 0 <= at < line.tokens.size
  claim if result is some((position, end)) { wins(clauses, position, line, at, end) }
  claim if result is none { is_unmatched(clauses, line, at) }

  var best: (Int, Int)? = none
  for position, clause in clauses {
    end = match_end(clause, line, at) else continue
    if end >= (best?.1 else 0) { best = (position, end) }
  }

  best
}

// Returns where the run of tokens ends that this clause covers from `at`, if it covers one.
pub fn match_end(clause: Clause, line: Line, at: Int) -> Int? {
  require 0 <= at < line.tokens.size

  // It covers only a run that meets every condition, and the longest such run.
  claim if result is some(end) { matches(clause, line, at, end) }
  claim every end in at + 1..=line.tokens.size {
    if matches(clause, line, at, end) { result is some(longest) and end <= longest }
  }

  if not clause.is_on or not fits_depth(clause.depth, line) { return none }
  target_ends(clause.target, line.tokens, at)
    .filter(end => fits_place(clause, line.tokens, at, end))
    .max()
}

// Whether this clause is for long strings, and its conditions fit the tail from `start` to `end`.
pub fn fits_tail(clause: Clause, line: Line, start: Int, end: Int) -> Bool {
  proved require is_tail(line.tokens, start, end)
  claim result == matches_tail(clause, line, start, end)

  clause.is_on
    and clause.target == :long_strings
    and fits_depth(clause.depth, line)
    and fits_place(clause, line.tokens, start, end)
}

fn target_ends(target: Target, tokens: [Token], at: Int) -> List<Int> {
  require 0 <= at < tokens.size
  claim every end in result { is_target(target, tokens, at, end) }
  claim every end in at + 1..=tokens.size {
    if is_target(target, tokens, at, end) { result.has(end) }
  }

  match (target, tokens[at].kind) {
    (:written(_), :indent) => []  // "No indent" has no text, so a snippet would run through it.
    (:written(snippets), _) => snippets.filter_map(snippet => spelled_end(snippet, tokens, at))
    (:capitals, :capital) | (:spaces, :spaces) | (:indentation, :indent) => [at + 1]
    else => []
  }
}

// A snippet has to be made of whole tokens, so `in` isn't found in `index`.
fn spelled_end(snippet: Str, tokens: [Token], from: Int) -> Int? {
  proved require 0 <= from <= tokens.size and not snippet.is_empty()
  claim if result is some(end) { spells(snippet, tokens, from, end) }
  claim every end in from + 1..=tokens.size {
    if spells(snippet, tokens, from, end) { result == end }
  }

  var rest = snippet
  for at in from..tokens.size {
    invariant rest.size > 0 and text_of(tokens[from..at]) + rest.bytes == snippet.bytes
    invariant every end in from + 1..=tokens.size {
      if spells(snippet, tokens, from, end) { at < end and text_of(tokens[at..end]) == rest.bytes }
    }

    prove every end in at + 1..=tokens.size {
      text_of(tokens[at..end]) == tokens[at].written.bytes + text_of(tokens[at + 1..end])
    }

    rest = try rest.strip_prefix(tokens[at].written)
    if rest.is_empty() { return at + 1 }
  }

  none
}

fn is_spelled_up_to(snippet: Str, tokens: [Token], last: Int) -> Bool {
  proved require 0 <= last < tokens.size
  claim result == ends_at(snippet, tokens, last)

  var rest = snippet
  for at in reverse 0..last + 1 {
    invariant rest.bytes + text_of(tokens[at..last + 1]) == snippet.bytes
    invariant every first in 0..=last {
      if text_of(tokens[first..last + 1]) == snippet.bytes {
        first < at and text_of(tokens[first..at]) == rest.bytes
      }
    }

    prove every first in 0..=at {
      text_of(tokens[first..at + 1]) == text_of(tokens[first..at]) + tokens[at].written.bytes
    }

    rest = rest.strip_suffix(tokens[at].written) else return false
    if rest.is_empty() { return true }
  }

  false
}

fn fits_place(clause: Clause, tokens: [Token], start: Int, end: Int) -> Bool {
  fits_quoting(clause.quoting, tokens[start..end])
    and fits_neighbor(clause.previous, tokens, start - 1, :left)
    and fits_neighbor(clause.next, tokens, end, :right)
}

fn fits_depth(depth: Depth, line: Line) -> Bool {
  match depth {
    :any_depth => true
    :flush => line.indent_width == 0
    :indented => line.indent_width > 0
    :at_least(columns) => line.indent_width >= columns
    :same => line.step == :same
    :deeper => line.step == :deeper
    :shallower => line.step == :shallower
  }
}

fn fits_quoting(quoting: Quoting, covered: [Token]) -> Bool {
  quoting == :anywhere or covered.all(token => token.is_quoted() == (quoting == :inside))
}

// Looks from the token at `from` toward that side of the line.
fn fits_neighbor(neighbor: Neighbor, tokens: [Token], from: Int, side: Side) -> Bool {
  proved require if side == :left { -1 <= from < tokens.size } else { 0 <= from <= tokens.size }
  claim if side == :left { result == comes_before(neighbor, tokens, from + 1) }
  claim if side == :right { result == comes_after(neighbor, tokens, from) }

  touching = closest(tokens, from, side, token => token.kind != :capital).map(at => tokens[at].kind)
  visible = closest(tokens, from, side, token => token.is_visible())
  kind = visible.map(at => tokens[at].kind)
  match neighbor {
    :anything => true
    :edge => visible is none
    :name => kind is some(:name)
    :number => kind is some(:number)
    :symbol => kind is some(:symbol(_))
    :space => touching is some(:spaces)
    :no_space => touching is some(:name | :number | :symbol(_))
    :written(snippets) => visible is some(at) and snippets.any(snippet => match side {
      :left => is_spelled_up_to(snippet, tokens, at)
      :right => spelled_end(snippet, tokens, at) is not none
    })
  }
}

fn closest(tokens: [Token], from: Int, side: Side, counts: fn(Token) -> Bool) -> Int? {
  proved require if side == :left { -1 <= from < tokens.size } else { 0 <= from <= tokens.size }
  claim if result is some(near) {
    0 <= near < tokens.size
      and counts(tokens[near])
      and if side == :left { near <= from } else { near >= from }
  }

  claim if side == :left {
    every at in (result else -1) + 1..=from { not counts(tokens[at]) }
  }

  claim if side == :right {
    every at in from..(result else tokens.size) { not counts(tokens[at]) }
  }

  var at = from
  while not counts(try tokens.get(at)) {
    at += if side == :left { -1 } else { 1 }
  }

  at
}
