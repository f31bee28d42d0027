// Words that are spelled differently can still be the same to the ear.
import unicode

// Two wordings sound the same if this gives the same list for both.
pub fn sound_of(words: [Text]) -> List<Text> { words.map(word => one_spelling(word)) }

fn one_spelling(word: Str) -> Text {
  if homophone(word) is some(other) { other } else { unicode.nfc(word) }
}

// These are the ones that turn up in code, or in the words that people choose for symbols.
table homophone(word: Str) -> Literal? {
  "zero"                 => "0"
  "one" or "won"         => "1"
  "two" or "to" or "too" => "2"
  "three"                => "3"
  "four" or "for"        => "4"
  "five"                 => "5"
  "six"                  => "6"
  "seven"                => "7"
  "eight" or "ate"       => "8"
  "nine"                 => "9"
  "ten"                  => "10"
  "be" or "bee"          => "b"
  "see" or "sea"         => "c"
  "eye"                  => "i"
  "queue" or "cue"       => "q"
  "are"                  => "r"
  "you"                  => "u"
  "why"                  => "y"
  "bite"                 => "byte"
  "brake"                => "break"
  "buy" or "bye"         => "by"
  "carrot"               => "caret"
  "cash"                 => "cache"
  "knew"                 => "new"
  "knot"                 => "not"
  "sell"                 => "cell"
  "sign"                 => "sine"
  "sink"                 => "sync"
  "some"                 => "sum"
  "peak"                 => "peek"
  "weak"                 => "week"
  "weight"               => "wait"
  "write"                => "right"
  else                   => none
}
