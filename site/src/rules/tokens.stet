// Splits a line into tokens, which are the smallest things that a clause can speak for.
import unicode
import ./indentation { indent_of }
import ./quotes { Enclosure }
import ./symbols { blank_words, class_of, full_name, is_mark, is_of_caseless_script, is_symbol_at }

// A name is split into its parts, so `userId` is the name `user`, a capital and the name `Id`.
// A return to the margin is an `indent` with nothing written.
pub type Kind = symbol(Char) | name | number | capital | spaces | indent

pub data Token {
  kind: Kind,
  column: Int,
  written: Text,      // It's empty for a capital, whose letters belong to the name after it.
  words: List<Text>,  // What's spoken if no clause covers the token.
  enclosure: Enclosure,
}

pub fn Token.is_quoted(self) -> Bool { @enclosure != :unquoted }

pub fn Token.is_in_string(self) -> Bool { @enclosure == :string }

pub fn Token.is_visible(self) -> Bool { @kind is :symbol(_) | :name | :number }

pub fn no_indent(enclosure: Enclosure) -> Token {
  Token { kind: :indent, column: 0, written: "", words: ["no", "indent"], enclosure }
}

pub fn Token.is_no_indent(self) -> Bool { @kind == :indent and @written.is_empty() }

pub spec fn Token.speaks(self, symbol: Char, column: Int) -> Bool {
  @kind == :symbol(symbol)
    and @column == column
    and @written.char_list() == [symbol]
    and @words == full_name(symbol)
}

pub spec fn starts_with_indent(tokens: [Token], indent: [Char]) -> Bool {
  tokens.first() is some(first)
    and first.kind == :indent
    and first.words == blank_words(indent)
    and not first.words.is_empty()
}

pub fn tokenize(chars: [Char], enclosures: [Enclosure]) -> List<Token> {
  // No symbol is skipped or swallowed by a longer token.
  claim every column, c in chars {
    if is_symbol_at(chars, column) {
      any token in result { token.speaks(c, column) }
    }
  }

  claim if not indent_of(chars).is_empty() { starts_with_indent(result, indent_of(chars)) }
  claim if result.first()?.kind == :indent { not indent_of(chars).is_empty() }

  var tokens = List<Token>(), at = 0
  while at < chars.size {
    invariant (at == 0) == tokens.is_empty()
    invariant if at > 0 and not indent_of(chars).is_empty() {
      starts_with_indent(tokens, indent_of(chars))
    }

    (kind, end) = next_span(chars, at)
    written = Text.from_chars(chars[at..end])
    words = match kind {
      :symbol(symbol) => full_name(symbol)
      :spaces if is_pause(chars, at, end, enclosures[at], tokens.last()?.kind) => []
      :spaces | :indent => blank_words(chars[at..end])
      else => [unicode.lower(written)]
    }

    token = Token { kind, column: at, written, words, enclosure: enclosures[at] }
    if capital_before(token) is some(capital) { tokens.push(capital) }
    tokens.push(token)
    at = end
  }

  tokens
}

// Returns the kind of the token that starts at `at`, and where it ends.
fn next_span(chars: [Char], at: Int) -> (Kind, Int) {
  require 0 <= at < chars.size
  claim if at == 0 and not indent_of(chars).is_empty() {
    result == (Kind.indent, indent_of(chars).size)
  }

  match class_of(chars[at]) {
    :symbol => (:symbol(chars[at]), at + 1)
    :letter if is_mark(chars[at]) => (:symbol(chars[at]), at + 1)
    :letter => (:name, name_end(chars, at))
    :digit => (:number, run_end(chars, at))
    :blank => (if at == 0 { :indent } else { :spaces }, run_end(chars, at))
  }
}

// `parseHTTPHeader` has the parts parse, HTTP and Header, and `URLs` has URL and s. In `HTTP请求`
// the P can't begin a word, so the parts are HTTP and 请求.
fn name_end(chars: [Char], at: Int) -> Int {
  require 0 <= at < chars.size

  end = run_end(chars, at)
  goes_on = unicode.is_upper(chars[at]) and end < chars.size and class_of(chars[end]) == :letter
  if not goes_on { return end }
  lowercase_end = run_end(chars, end)
  if end == at + 1 { return lowercase_end }
  rest = chars[end..lowercase_end]
  if rest.find_where(c => not is_mark(c)) is some(accents)
      and is_of_caseless_script(rest[accents]) {
    return end + accents
  }

  if rest == ['s'] { end } else { end - 1 }
}

// A run's characters all have the same class and the same case.
fn run_end(chars: [Char], at: Int) -> Int {
  require 0 <= at < chars.size
  claim at < result <= chars.size
  claim every i in at..result { class_of(chars[i]) == class_of(chars[at]) }
  claim result == chars.size or not are_alike(chars[at], chars[result])

  var end = at + 1
  while end < chars.size and are_alike(chars[at], chars[end]) { end += 1 }
  end
}

fn are_alike(a: Char, b: Char) -> Bool {
  class_of(a) == class_of(b) and unicode.is_upper(a) == unicode.is_upper(b)
}

// One space between two things is only the gap between their words. Inside quotes it's part of the
// data, so there it's spoken unless it has a letter or a digit on each side.
fn is_pause(chars: [Char], at: Int, end: Int, enclosure: Enclosure, previous: Kind?) -> Bool {
  if chars[at..end] != [' '] or end == chars.size { return false }
  enclosure == :unquoted
    or (previous is some(:name | :number) and next_span(chars, end).0 is :name | :number)
}

fn capital_before(name: Token) -> Token? {
  if name.kind != :name { return none }
  words: List<Text> = match name.written.char_list().count(unicode.is_upper) {
    0 => return none
    1 => ["cap"]
    else => ["all", "caps"]
  }

  Token { ..name, kind: :capital, written: "", words }
}
