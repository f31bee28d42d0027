// Words that are spelled differently can still be the same to the ear.
import unicode

// Two wordings sound the same if this gives the same text for both. A voice runs words together, so
// "file name" is "filename". But "a b" isn't "ab", and "12 34" isn't "1234".
pub fn sound_of(words: [Text]) -> Text {
  claim result.bytes == word_by_word(words)

  var sound = ""
  for word in words { sound.add(sound_of_word(word)) }
  sound
}

pub spec fn word_by_word(words: [Text]) -> [u8] {
  words.flat_map(word => sound_of_word(word).bytes)
}

fn sound_of_word(word: Str) -> Text {
  // The search for slips spends much of its time here, and `lower_ascii` is far quicker.
  spelled = one_spelling(if word.is_ascii() { word.lower_ascii() } else { unicode.lower(word) })
  stands_alone = spelled.char_count() < 2 or unicode.is_digit(spelled.char_list()[0])
  if stands_alone { " {spelled} " } else { spelled }
}

fn one_spelling(word: Str) -> Text {
  if homophone(word) is some(other) { other } else { unicode.nfc(word) }
}

// These are the ones that turn up in code, or in the words that people choose for symbols.
table homophone(word: Str) -> Literal? {
  "0"                   => "zero"
  "1" or "won"          => "one"
  "2" or "two" or "too" => "to"
  "3"                   => "three"
  "4" or "four"         => "for"
  "5"                   => "five"
  "6"                   => "six"
  "7"                   => "seven"
  "8" or "ate"          => "eight"
  "9"                   => "nine"
  "10"                  => "ten"
  "be" or "bee"         => "b"
  "see" or "sea"        => "c"
  "eye"                 => "i"
  "queue" or "cue"      => "q"
  "are"                 => "r"
  "you"                 => "u"
  "why"                 => "y"
  "bite"                => "byte"
  "brake"               => "break"
  "buy" or "bye"        => "by"
  "carrot"              => "caret"
  "cash"                => "cache"
  "knew"                => "new"
  "knot"                => "not"
  "sell"                => "cell"
  "sine"                => "sign"
  "sink"                => "sync"
  "some"                => "sum"
  "peak"                => "peek"
  "weak"                => "week"
  "weight"              => "wait"
  "right"               => "write"
  else                  => none
}
