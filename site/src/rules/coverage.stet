// Says what it means for a clause to match. None of this is run: the claims use it to judge
// matching.stet, so it mustn't call anything there. tail_coverage.stet has the long strings.
import ./clauses { Clause, Depth, Neighbor, Quoting, Target }
import ./lines { Line }
import ./tokens { Token }

// Whether the clause matches the line's tokens from `start` up to `end`.
pub spec fn matches(clause: Clause, line: Line, start: Int, end: Int) -> Bool {
  clause.is_on
    and 0 <= start < end <= line.tokens.size
    and is_target(clause.target, line.tokens, start, end)
    and meets_conditions(clause, line, start, end)
}

pub spec fn meets_conditions(clause: Clause, line: Line, start: Int, end: Int) -> Bool {
  require 0 <= start < end <= line.tokens.size

  is_at_depth(clause.depth, line)
    and has_quoting(clause.quoting, line.tokens[start..end])
    and comes_before(clause.previous, line.tokens, start)
    and comes_after(clause.next, line.tokens, end)
}

pub spec fn is_target(target: Target, tokens: [Token], start: Int, end: Int) -> Bool {
  0 <= start < end <= tokens.size and match target {
    :written(snippets) => tokens[start].kind != :indent
      and any snippet in snippets { spells(snippet, tokens, start, end) }
    :capitals => end == start + 1 and tokens[start].kind == :capital
    :spaces => end == start + 1 and tokens[start].kind == :spaces
    :indentation => end == start + 1 and tokens[start].kind == :indent
    :long_strings => false  // Its words aren't one run, so it has `matches_tail`.
  }
}

// A run doesn't end in a capital, which has no text and belongs to the name after it.
pub spec fn spells(snippet: Str, tokens: [Token], start: Int, end: Int) -> Bool {
  0 <= start < end <= tokens.size
    and text_of(tokens[start..end]) == snippet.bytes
    and tokens[end - 1].written.size > 0
}

pub spec fn text_of(tokens: [Token]) -> [u8] { tokens.flat_map(token => token.written.bytes) }

pub spec fn is_at_depth(depth: Depth, line: Line) -> Bool {
  match (depth, line.step) {
    (:any_depth, _) | (:same, :same) | (:deeper, :deeper) | (:shallower, :shallower) => true
    (:flush, _) => line.indent_width == 0
    (:indented, _) => line.indent_width >= 1
    (:at_least(columns), _) => line.indent_width >= columns
    else => false
  }
}

pub spec fn has_quoting(quoting: Quoting, run: [Token]) -> Bool {
  match quoting {
    :anywhere => true
    :inside => every token in run { token.is_quoted() }
    :outside => every token in run { not token.is_quoted() }
  }
}

pub spec fn comes_before(neighbor: Neighbor, tokens: [Token], start: Int) -> Bool {
  require 0 <= start <= tokens.size

  match neighbor {
    :anything => true
    :edge => every at in 0..start { looks_past(neighbor, tokens[at]) }
    else => any near in 0..start {
      (every at in near + 1..start { looks_past(neighbor, tokens[at]) })
        and is_kind(neighbor, tokens[near])
        and if neighbor is :written(snippets) {
          any snippet in snippets { ends_at(snippet, tokens, near) }
        } else {
          true
        }
    }
  }
}

pub spec fn comes_after(neighbor: Neighbor, tokens: [Token], end: Int) -> Bool {
  require 0 <= end <= tokens.size

  match neighbor {
    :anything => true
    :edge => every at in end..tokens.size { looks_past(neighbor, tokens[at]) }
    else => any near in end..tokens.size {
      (every at in end..near { looks_past(neighbor, tokens[at]) })
        and is_kind(neighbor, tokens[near])
        and if neighbor is :written(snippets) {
          any snippet in snippets { starts_at(snippet, tokens, near) }
        } else {
          true
        }
    }
  }
}

pub spec fn ends_at(snippet: Str, tokens: [Token], last: Int) -> Bool {
  last < tokens.size and any first in 0..=last { text_of(tokens[first..last + 1]) == snippet.bytes }
}

pub spec fn starts_at(snippet: Str, tokens: [Token], first: Int) -> Bool {
  any end in first + 1..=tokens.size { spells(snippet, tokens, first, end) }
}

// Blanks are only neighbors to a clause that asks about spaces, and a capital never is one.
spec fn looks_past(neighbor: Neighbor, token: Token) -> Bool {
  token.kind == :capital
    or (token.kind is :spaces | :indent and neighbor is not (:space | :no_space))
}

spec fn is_kind(neighbor: Neighbor, token: Token) -> Bool {
  match (neighbor, token.kind) {
    (:name, :name) | (:number, :number) | (:symbol, :symbol(_)) | (:space, :spaces) => true
    (:no_space | :written(_), :name | :number | :symbol(_)) => true
    else => false
  }
}

// Of all the matches from `start`, this one covers the most, and no later clause covers as much.
pub spec fn wins(clauses: [Clause], position: Int, line: Line, start: Int, end: Int) -> Bool {
  0 <= position < clauses.size
    and matches(clauses[position], line, start, end)
    and every other, rival in clauses {
      every other_end in start + 1..=line.tokens.size {
        if matches(rival, line, start, other_end) {
          other_end < end or (other_end == end and other <= position)
        }
      }
    }
}

pub spec fn is_unmatched(clauses: [Clause], line: Line, start: Int) -> Bool {
  every clause in clauses {
    every end in start + 1..=line.tokens.size { not matches(clause, line, start, end) }
  }
}

// Whatever its conditions, a clause's run never has a symbol, a name or a number that she didn't
// type into it. A clause for long strings has no run, and `read_line` claims what it can reach.
pub proof fn matches_only_what_it_names(clause: Clause, line: Line, start: Int, end: Int, at: Int) {
  require matches(clause, line, start, end) and start <= at < end and line.tokens[at].is_visible()
  claim clause.target is :written(snippets)
    and any snippet in snippets { snippet.contains(line.tokens[at].written) }

  prove line.tokens[start..end]
    == line.tokens[start..at] + [line.tokens[at]] + line.tokens[at + 1..end]
}
