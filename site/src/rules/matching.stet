// Decides which tokens a clause covers.
import ./clauses { Clause, Depth, Neighbor, Quoting, Target }
import ./lines { Line }
import ./tokens { Token }

type Side = left | right

// Returns where the run of tokens ends that this clause covers from `at`, if it covers one.
pub fn match_end(clause: Clause, line: Line, at: Int) -> Int? {
  require 0 <= at < line.tokens.size
  claim if result is some(end) { clause.is_on and at < end <= line.tokens.size }

  if not clause.is_on or not fits_depth(clause.depth, line) { return none }
  target_ends(clause.target, line.tokens, at)
    .filter(end => fits_place(clause, line.tokens, at, end))
    .max()
}

fn target_ends(target: Target, tokens: [Token], at: Int) -> List<Int> {
  require 0 <= at < tokens.size
  claim every end in result { at < end <= tokens.size }

  match (target, tokens[at].kind) {
    (:written(snippets), _) => snippets.filter_map(snippet => spelled_end(snippet, tokens, at))
    (:capitals, :capital) | (:spaces, :spaces) | (:indentation, :indent) => [at + 1]
    else => []
  }
}

// A snippet has to be made of whole tokens, so `in` isn't found in `index`.
fn spelled_end(snippet: Str, tokens: [Token], from: Int) -> Int? {
  claim if result is some(end) { from < end <= tokens.size }

  var rest = snippet
  for at in from..tokens.size {
    rest = try rest.strip_prefix(tokens[at].written)
    if rest.is_empty() { return at + 1 }
  }

  none
}

fn is_spelled_up_to(snippet: Str, tokens: [Token], last: Int) -> Bool {
  var rest = snippet
  for at in reverse 0..=last {
    rest = rest.strip_suffix(tokens[at].written) else return false
    if rest.is_empty() { return true }
  }

  false
}

fn fits_place(clause: Clause, tokens: [Token], start: Int, end: Int) -> Bool {
  fits_quoting(clause.quoting, tokens[start..end])
    and fits_neighbor(clause.previous, tokens, start - 1, :left)
    and fits_neighbor(clause.next, tokens, end, :right)
}

fn fits_depth(depth: Depth, line: Line) -> Bool {
  match depth {
    :any_depth => true
    :flush => line.indent_width == 0
    :indented => line.indent_width > 0
    :at_least(columns) => line.indent_width >= columns
    :same => line.step == :same
    :deeper => line.step == :deeper
    :shallower => line.step == :shallower
  }
}

fn fits_quoting(quoting: Quoting, covered: [Token]) -> Bool {
  quoting == :anywhere or covered.all(token => token.is_quoted == (quoting == :inside))
}

// Looks from the token at `from` toward that side of the line.
fn fits_neighbor(neighbor: Neighbor, tokens: [Token], from: Int, side: Side) -> Bool {
  touching = closest(tokens, from, side, token => token.kind != :capital).map(at => tokens[at].kind)
  visible = closest(tokens, from, side, token => token.is_visible())
  kind = visible.map(at => tokens[at].kind)
  match neighbor {
    :anything => true
    :edge => visible is none
    :name => kind is some(:name)
    :number => kind is some(:number)
    :symbol => kind is some(:symbol(_))
    :space => touching is some(:spaces)
    :no_space => touching is some(:name | :number | :symbol(_))
    :written(snippets) => visible is some(at) and snippets.any(snippet => match side {
      :left => is_spelled_up_to(snippet, tokens, at)
      :right => spelled_end(snippet, tokens, at) is not none
    })
  }
}

fn closest(tokens: [Token], from: Int, side: Side, counts: fn(Token) -> Bool) -> Int? {
  var at = from
  while not counts(try tokens.get(at)) {
    at += if side == :left { -1 } else { 1 }
  }

  at
}
