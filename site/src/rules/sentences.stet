// Puts clauses and results into sentences. Symbols are always named in words, since a screen reader
// may be set to skip them.
import ./clauses { Clause, Depth, Neighbor, Quoting, Target }
import ./findings { Spelling }
import ./hidden { Group, total }
import ./lines { Line, split_lines }
import ./reading { Piece }
import ./review { Review, Usage }
import ./slips { Slip, SlipKind }
import ./sounds { sound_of }
import ./symbols { blank_words, full_name, spelling_name }

pub const no_clause_sentence =
  "No clause is responsible. These sound alike even with every clause turned off."

pub fn clause_sentence(clause: Clause) -> Text {
  target = target_phrase(clause.target)
  action = match clause.effect {
    :rename(words) => "Say {quoted(words)} for {target}"
    :shorten => "Shorten {target}"
    :silence => "Silence {target}"
    :in_full => "Speak {target} in full"
  }

  phrases: List<Text> = [
    action,
    neighbor_phrase(clause.previous, "after", "start"),
    neighbor_phrase(clause.next, "before", "end"),
    depth_phrase(clause.depth),
    quoting_phrase(clause.quoting),
  ]
  "{phrases.filter(phrase => not phrase.is_empty()).join(", ")}."
}

pub fn target_phrase(target: Target) -> Text {
  match target {
    :written(snippets) => snippets_phrase(snippets)
    :capitals => "capitals"
    :spaces => "spaces"
    :indentation => "indentation"
    :long_strings => "long strings after three words"
  }
}

fn snippets_phrase(snippets: [Text]) -> Text {
  listed(snippets.map(snippet => snippet_phrase(snippet)), "or")
}

// A name goes in quotes, or the name `plus` would look like the symbol.
fn snippet_phrase(snippet: Str) -> Text {
  tokens = split_lines(snippet).flat_map(line => line.tokens)
  words = tokens.flat_map(token => token.words)
  if tokens.any(token => token.kind == :name) { quoted(words) } else { words.join(" ") }
}

fn neighbor_phrase(neighbor: Neighbor, relation: Str, edge: Str) -> Text {
  match neighbor {
    :anything => ""
    :edge => "at the {edge} of a line"
    :name => "{relation} a name"
    :number => "{relation} a number"
    :symbol => "{relation} a symbol"
    :space => "{relation} a space"
    :no_space => "right {relation} something with no space"
    :written(snippets) => "{relation} {snippets_phrase(snippets)}"
  }
}

fn depth_phrase(depth: Depth) -> Text {
  match depth {
    :any_depth => ""
    :flush => "on a line that isn't indented"
    :indented => "on an indented line"
    :at_least(columns) => "on a line indented by at least {columns.with_noun("column", "columns")}"
    :same => "on a line indented like the one above"
    :deeper => "on a line indented more than the one above"
    :shallower => "on a line indented less than the one above"
  }
}

table quoting_phrase(quoting: Quoting) -> Str {
  :anywhere => ""
  :inside   => "inside quotes"
  :outside  => "outside quotes"
}

// What's said after a clause's own sentence, in the list and in the report.
pub fn clause_note(clause: Clause, usage: Usage) -> Text {
  if clause.is_on { usage_sentence(usage) } else { "Turned off." }
}

pub fn usage_sentence(usage: Usage) -> Text {
  if usage.times == 0 { return "Applies nowhere in this code." }
  "Applies {usage.times.with_noun("time", "times")} and {saving_phrase(usage.saved)}."
}

fn saving_phrase(saved: Int) -> Text {
  if saved == 0 { return "saves no words" }
  "{if saved > 0 { "saves" } else { "adds" }} {word_count(saved.abs())}"
}

pub fn summary(review: Review) -> Text {
  if review.readings.is_empty() { return "There's no code to read yet." }
  "{saved_phrase(review)}, {review.spoken_count.with_commas()} spoken. {clash_count(review.clashes.size)}."
}

pub fn saved_phrase(review: Review) -> Text {
  "{word_count(review.saved().abs())} {if review.saved() < 0 { "added" } else { "saved" }}"
}

pub fn clash_count(count: Int) -> Text {
  if count == 0 {
    "No lines sound alike"
  } else {
    "{count.with_noun("set of lines sounds", "sets of lines sound")} alike"
  }
}

// `groups` is none while the search goes on.
pub fn slip_count(groups: read List<Group>?) -> Text {
  found = groups else return "Still looking for slips."
  if found.is_empty() { return "No slips are hidden." }
  "{total(found).with_noun("hidden slip", "hidden slips")}, of {found.size.with_noun("kind", "kinds")}."
}

pub fn kind_name(kind: SlipKind) -> Text {
  match kind {
    :left_out(symbol) => "{symbol_name(symbol)} left out"
    :swapped(from, to) => "{symbol_name(from)} swapped for {symbol_name(to)}"
    :lost_capitals => "lost capitals"
    :indentation => "indentation"
  }
}

pub fn group_heading(group: Group) -> Text {
  name = kind_name(group.kind)
  "{name[..1].upper_ascii()}{name[1..]}: {group.slips.size.with_noun("slip", "slips")}"
}

// Says where the change is, since the two lines can't be told apart by ear.
pub fn place_sentence(slip: Slip, line: Line) -> Text {
  if slip.kind == :indentation {
    (from, to) = (indent_phrase(line.indentation()), indent_phrase(slip.put))
    return "At the start of the line, {from} becomes {to}."
  }

  visible = line.tokens.filter(token => token.is_visible())
  at = visible.find_where(token => token.column == slip.column) else panic("not this line's slip")
  before = if at > 0 { "after {quoted(visible[at - 1].words)}" } else { "at the start of the line" }
  after = if visible.get(at + 1) is some(next) {
    "before {quoted(next.words)}"
  } else {
    "at the end of the line"
  }

  beside = if visible.size == 1 { "alone on the line" } else { "{before}, {after}" }
  "The {quoted(visible[at].words)} at character {(slip.column + 1).with_commas()}, {beside}."
}

fn indent_phrase(blanks: Str) -> Text {
  if blanks.is_empty() { "no indent" } else { quoted(blank_words(blanks.char_list())) }
}

fn symbol_name(symbol: Char) -> Text { full_name(symbol).join(" ") }

pub fn piece_sentence(piece: Piece) -> Text {
  what =
    "{pieces_phrase([piece])}{if piece.tokens[0].is_quoted() { ", inside quotes," } else { "" }}"
  number = 1 + (piece.clause() else return "{what} is spoken in full, since no clause covers it.")
  if piece.words.is_empty() { return "{what} is silenced by clause {number}." }
  "{what} is spoken as {quoted(piece.words)} by clause {number}."
}

// Says what each of two spellings has that the other lacks.
pub fn difference_sentence(first: Spelling, other: Spelling) -> Text {
  (a, b) = (first.lines[0] + 1, other.lines[0] + 1)
  in_first = runs(first, other.differences.map(difference => difference.first))
  in_other = runs(other, other.differences.map(difference => difference.other))
  (only_first, only_other) = (runs_phrase(in_first), runs_phrase(in_other))
  if in_other.is_empty() {
    return "Line {a} has {only_first} where line {b} has nothing."
  }

  if in_first.is_empty() {
    return "Line {b} has {only_other} where line {a} has nothing."
  }

  if are_written_alike(in_first.flatten(), in_other.flatten()) {
    return "Lines {a} and {b} have {only_first} in different places."
  }

  if full_sound(in_first.flatten()) == full_sound(in_other.flatten()) {
    return "Line {a} has {spelled_out(in_first)}, but line {b} has {spelled_out(in_other)}."
  }

  "Line {a} has {only_first}, but line {b} has {only_other}."
}

fn runs(spelling: Spelling, positions: [List<Int>]) -> List<List<Piece>> {
  positions.filter(run => not run.is_empty()).map(run => run.map(at => spelling.reading.pieces[at]))
}

fn written(pieces: [Piece]) -> Text { pieces.map(piece => piece.written()).join("") }

fn are_written_alike(a: [Piece], b: [Piece]) -> Bool {
  written(a) == written(b) and a[0].is_no_indent() == b[0].is_no_indent()
}

fn full_sound(pieces: [Piece]) -> Text { sound_of(pieces.flat_map(piece => piece.full_words())) }

fn runs_phrase(found: [List<Piece>]) -> Text { listed(found.map(run => pieces_phrase(run)), "and") }

// This is how “sum” is told from “some” by ear, or the name “plus” from the symbol.
fn spelled_out(found: [List<Piece>]) -> Text {
  spellings = found.map(run => run.flat_map(spelling_of)).filter(words => not words.is_empty())
  listed(spellings.map(words => quoted(words)), "and")
}

fn spelling_of(piece: Piece) -> List<Text> {
  if piece.is_no_indent() { return piece.full_words() }
  piece.written().char_list().flat_map(spelling_name)
}

// Only a lone space has no words of its own.
fn pieces_phrase(pieces: [Piece]) -> Text {
  words = pieces.flat_map(piece => piece.full_words())
  if words.is_empty() { "a space" } else { quoted(words) }
}

// Gives "Line 3" or "Lines 3, 5 and 9" for positions that count from 0.
pub fn lines_phrase(lines: [Int]) -> Text {
  "{if lines.size == 1 { "Line" } else { "Lines" }} {listed(lines.map(line => "{line + 1}"), "and")}"
}

pub fn wording(words: [Text]) -> Text {
  if words.is_empty() { "(nothing is spoken)" } else { words.join(" ") }
}

pub fn word_count(count: Int) -> Text { count.with_noun("word", "words") }

fn quoted(words: [Text]) -> Text { "“{words.join(" ")}”" }

pub fn listed(items: [Text], conjunction: Str) -> Text {
  if items.size < 2 { return items.join("") }
  "{items[..items.size - 1].join(", ")} {conjunction} {items[items.size - 1]}"
}
