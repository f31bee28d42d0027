// Proves that with no clauses, or with the starters, she always knows how her line is indented.
import ./clauses { Clause }
import ./coverage { is_unmatched }
import ./examples { starter_clauses }
import ./indentation { say_indentation_in_full }
import ./line_reader { read_line }
import ./lines { Line, changes_indentation, last_indent_of, split_lines }

// With no clauses, or with the starters, she always hears where a block starts or ends.
pub proof fn changed_indentation_is_spoken(code: Str, clauses: [Clause], at: Int) {
  require clauses.is_empty() or clauses == starter_clauses().clauses
  require 0 <= at < split_lines(code).size and changes_indentation(split_lines(code), at)

  spec line = split_lines(code)[at]
  claim if read_line(line, clauses) returns reading {
    reading.pieces.first() is some(first) and line.indentation_is_said_by(first.words)
  }

  // The only starter that could cover it asks for a line that's indented like the one above.
  prove every clause in clauses { clause.target != :indentation or clause.depth == :same }
  prove is_unmatched(clauses, line, 0)
}

// The last indentation that's spoken in these lines. Until there's any, she's at the margin.
spec fn last_heard_indentation(lines: [Line], clauses: [Clause]) -> [Text] {
  line = lines.last() else return ["no", "indent"]
  if read_line(line, clauses).pieces.first() is some(first)
      and first.tokens.first()?.kind == :indent
      and not first.words.is_empty() {
    first.words
  } else {
    last_heard_indentation(lines[..lines.size - 1], clauses)
  }
}

// With no clauses, or with the starters, the last indentation that she has heard is that of the
// line that she's on, unless it's empty.
pub proof fn last_heard_indentation_is_right(code: Str, clauses: [Clause], at: Int) {
  require clauses.is_empty() or clauses == starter_clauses().clauses
  require 0 <= at < split_lines(code).size and not split_lines(code)[at].written.is_empty()
  require every line in split_lines(code) { read_line(line, clauses) returns _ }

  spec lines = split_lines(code)
  claim lines[at].indentation_is_said_by(last_heard_indentation(lines[..at + 1], clauses))

  heard_follows_line_above(code, clauses, at + 1)
}

proof fn heard_follows_line_above(code: Str, clauses: [Clause], count: Int) {
  require clauses.is_empty() or clauses == starter_clauses().clauses
  require 0 <= count <= split_lines(code).size
  require every line in split_lines(code) { read_line(line, clauses) returns _ }

  spec lines = split_lines(code)[..count]
  claim say_indentation_in_full(last_heard_indentation(lines, clauses), last_indent_of(lines))

  if count > 0 {
    heard_follows_line_above(code, clauses, count - 1)
    if changes_indentation(split_lines(code), count - 1) {
      changed_indentation_is_spoken(code, clauses, count - 1)
    } else {
      indentation_is_whole_or_silent(lines[count - 1], clauses)
    }
  }
}

proof fn indentation_is_whole_or_silent(line: Line, clauses: [Clause]) {
  require clauses.is_empty() or clauses == starter_clauses().clauses
  claim if read_line(line, clauses) returns reading {
    if reading.pieces.first() is some(first) and first.tokens.first()?.kind == :indent {
      line.tokens.first() is some(token)
        and token.kind == :indent
        and (first.words.is_empty() or first.words == token.words)
    }
  }

  // No starter is for long strings, and the one for indentation can only silence it.
  prove every clause in clauses {
    clause.target != :long_strings and (clause.target != :indentation or clause.effect == :silence)
  }
}
