// A clause says what it covers, where, and how that's spoken.
import json { Json }
import unicode
import ./symbols { class_of, is_mark }

// Bits of code such as `=>` or `ctx`, any one of which will do.
pub type Snippets = List<Text> where not it.is_empty() and it.all(is_snippet)

pub type Words = List<Text> where not it.is_empty() and it.all(is_word)

pub type Target = written(Snippets) | capitals | spaces | indentation | long_strings
pub type Effect = rename(Words) | shorten | silence | in_full
pub type Neighbor = anything | edge | name | number | symbol | space | no_space | written(Snippets)
pub type Depth = any_depth | flush | indented | at_least(Columns) | same | deeper | shallower
pub type Columns = Int where it >= 1, "Give a number of columns, from 1 up."
pub type Quoting = anywhere | inside | outside

pub data Clause {
  key id: Int = 0,
  target: Target,
  effect: Effect,
  previous: Neighbor = :anything,
  next: Neighbor = :anything,
  depth: Depth = :any_depth,
  quoting: Quoting = :anywhere,
  is_on: Bool = true,
}

pub Clause is Json

pub fn Clause.says_the_same_as(self, other: Clause) -> Bool {
  Clause { ..self, id: other.id, is_on: other.is_on } == other
}

pub fn parse_snippets(typed: Str) -> Snippets? {
  parts = unicode.split_where(typed, c => class_of(c) == :blank)
  Snippets.of(parts.filter(is_snippet).map(snippet => "{snippet}"))
}

// Punctuation is dropped, since a voice wouldn't say it, and it would make two wordings look
// different when they sound the same.
pub fn parse_words(typed: Str) -> Words? {
  lowered = unicode.lower(typed).replace("’", "'")
  parts = unicode.split_where(lowered, c => not is_voiced(c) and c != '\'')
  words = parts.map(part => "{unicode.trim_where(part, c => c == '\'')}")
  Words.of(words.filter(word => is_word(word) and not word.char_list().all(is_mark)))
}

fn is_snippet(text: Str) -> Bool {
  not text.is_empty() and not text.has(' ') and not text.has('\t')
}

fn is_word(text: Str) -> Bool {
  chars = text.char_list()
  chars.any(is_voiced) and chars.all(c => is_voiced(c) or c == '\'')
}

// Saved clauses are checked by this, so to narrow it would make some of them unreadable.
fn is_voiced(c: Char) -> Bool {
  unicode.is_word_char(c) and not unicode.is_default_ignorable(c)
}
