import ./clauses {
  Clause, Effect, Neighbor, Quoting, Snippets, Target, parse_snippets, parse_words,
}
import ./lines { split_lines }
import ./reading { Reading, read_line }

pub fn snippets(typed: Str) -> Snippets { parse_snippets(typed) else panic("no snippets") }

pub fn say(typed: Str) -> Effect { :rename(parse_words(typed) else panic("no words")) }

pub fn clause(typed: Str, take effect: Effect) -> Clause {
  Clause { target: :written(snippets(typed)), effect }
}

pub fn read_all(code: Str, clauses: [Clause]) -> List<Reading> {
  split_lines(code).map(line => read_line(line, clauses))
}

// Generated code is made of very few parts, so that its lines often sound the same.
pub table Part | written: Str {
  name         | "a"
  capital      | "A"
  word         | "paren"
  open         | "("
  close        | ")"
  quote        | "\""
  space        | " "
}

pub data Recipe { part: Part, effect: u8, previous: Part?, quoting: Quoting }

pub fn code_of(lines: [(Part, Part?, Part?, Part?)]) -> Text {
  lines
    .map(((a, b, c, d)) => [some(a), b, c, d].filter_map(part => part?.written).join(""))
    .join("\n")
}

pub fn Recipe.clause(self) -> Clause {
  target: Target = match @part {
    :capital => :capitals
    :space => if @previous is none { :indentation } else { :spaces }
    else => :written(snippets(@part.written))
  }

  previous: Neighbor = match @previous {
    none => :anything
    some(:space) => :space
    some(part) => :written(snippets(part.written))
  }

  effect = [Effect.silence, :shorten, say("a"), :in_full][@effect % 4]
  Clause { target, effect, previous, quoting: @quoting }
}
