// What each character is called when it's spoken.
import unicode

pub type Class = letter | digit | blank | symbol

// Whatever isn't plainly a letter, a digit, a space or a tab is a symbol, so that an invisible
// character can't hide inside a name.
pub fn class_of(c: Char) -> Class {
  match c {
    'a'..='z' | 'A'..='Z' => :letter
    '0'..='9' => :digit
    ' ' | '\t' => :blank
    '\u{0}'..='\u{7f}' => :symbol
    '\u{20d0}'..='\u{20ff}' => :symbol  // These marks are arrows, rings and strokes, not accents.
    _ if unicode.mark_category(c) is some(:enclosing_mark) => :symbol
    _ if unicode.is_digit(c) => :digit
    _ if unicode.is_word_char(c) and not unicode.is_default_ignorable(c) => :letter
    else => :symbol
  }
}

pub fn is_mark(c: Char) -> Bool { unicode.mark_category(c) is not none }

// Unicode files some capitals under no script, such as ℝ, which is why `common` is here.
const scripts_with_capitals: List<unicode.Script> = [
  :latin, :greek, :coptic, :cyrillic, :armenian, :georgian, :cherokee, :common, :glagolitic,
  :deseret, :osage, :vithkuqi, :old_hungarian, :garay, :warang_citi, :medefaidrin, :beria_erfe,
  :adlam,
]

// The long vowel of Japanese is under `common` too, since both kinds of kana have it.
pub fn is_of_caseless_script(letter: Char) -> Bool {
  letter is 'ー' | 'ｰ' or not scripts_with_capitals.has(unicode.script(letter))
}

// A combining mark is only part of a name if it has a letter to sit on.
pub spec fn is_symbol_at(chars: [Char], at: Int) -> Bool {
  require 0 <= at < chars.size

  class_of(chars[at]) == :symbol
    or (class_of(chars[at]) == :letter and not any base in 0..=at {
      not is_mark(chars[base]) and every i in base..=at { class_of(chars[i]) == :letter }
    })
}

// The words for a symbol that no clause covers.
pub fn full_name(symbol: Char) -> List<Text> {
  claim not result.is_empty()

  words = split(names(symbol).0)
  if words.is_empty() { ["symbol", Int(u32(symbol)).hex(4)] } else { words }
}

// The words for a symbol that a clause shortens. Both halves of a pair get the same one.
pub fn short_name(symbol: Char) -> List<Text> {
  claim not result.is_empty()

  words = split(names(symbol).1)
  if words.is_empty() { ["symbol"] } else { words }
}

// The words for any character when a text is spelled out. A letter outside ASCII goes by its code,
// since it may look and sound just like another.
pub fn spelling_name(c: Char) -> List<Text> {
  match c {
    'a'..='z' | '0'..='9' => ["{c}"]
    'A'..='Z' => ["cap", "{unicode.lower_char(c)}"]
    ' ' => ["space"]
    '\t' => ["tab"]
    _ if class_of(c) == :symbol => full_name(c)
    else => ["character", Int(u32(c)).hex(4)]
  }
}

fn split(name: Str) -> List<Text> { name.words().list().map(word => "{word}") }

// Each row has the full name and then the short one.
table names(symbol: Char) -> (Str, Str) {
  '!'        => ("exclamation mark", "bang")
  '"'        => ("double quote", "quote")
  '#'        => ("number sign", "hash")
  '$'        => ("dollar sign", "dollar")
  '%'        => ("percent", "mod")
  '&'        => ("ampersand", "amp")
  '\''       => ("single quote", "quote")
  '('        => ("left paren", "paren")
  ')'        => ("right paren", "paren")
  '*'        => ("asterisk", "star")
  '+'        => ("plus", "plus")
  ','        => ("comma", "com")
  '-'        => ("minus", "dash")
  '.'        => ("dot", "dot")
  '/'        => ("slash", "slash")
  ':'        => ("colon", "col")
  ';'        => ("semicolon", "semi")
  '<'        => ("less than", "less")
  '='        => ("equals", "is")
  '>'        => ("greater than", "greater")
  '?'        => ("question mark", "query")
  '@'        => ("at sign", "at")
  '['        => ("left bracket", "bracket")
  '\\'       => ("backslash", "back")
  ']'        => ("right bracket", "bracket")
  '^'        => ("caret", "hat")
  '_'        => ("underscore", "under")
  '`'        => ("backtick", "tick")
  '{'        => ("left brace", "brace")
  '|'        => ("vertical bar", "bar")
  '}'        => ("right brace", "brace")
  '~'        => ("tilde", "wave")
  '\u{a0}'   => ("nonbreaking space", "space")
  '\u{200b}' => ("zero width space", "space")
  '–'        => ("en dash", "dash")
  '—'        => ("em dash", "dash")
  '‘'        => ("left curly apostrophe", "quote")
  '’'        => ("right curly apostrophe", "quote")
  '“'        => ("left curly quote", "quote")
  '”'        => ("right curly quote", "quote")
  '…'        => ("ellipsis", "dots")
  '£'        => ("pound sign", "pound")
  '€'        => ("euro sign", "euro")
  '°'        => ("degree sign", "degree")
  '×'        => ("times sign", "times")
  '←'        => ("left arrow", "arrow")
  '→'        => ("right arrow", "arrow")
  else       => ("", "")
}

// Counts each run of spaces or of tabs, as in "tab 2 spaces".
pub fn blank_words(blanks: [Char]) -> List<Text> {
  claim result.is_empty() == blanks.is_empty()

  var words = List<Text>(), count = 0
  for at, blank in blanks {
    count += 1
    if blanks.get(at + 1) == blank { continue }
    noun = if blank == '\t' { "tab" } else { "space" }
    words += if count == 1 { [noun] } else { ["{count}", "{noun}s"] }
    count = 0
  }

  words
}
