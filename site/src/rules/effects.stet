// What Shorten and Speak in full say for one token. The line reader and its claims both use these,
// so each has claims of its own.
import ./lines { Line }
import ./symbols { short_name }
import ./tokens { Token }

const short_name_letters = 4

pub fn shortened(token: Token, line: Line) -> List<Text> {
  claim if token.kind is :symbol(symbol) { result == short_name(symbol) }

  // No digit of a number is lost.
  claim if token.kind == :number { result == token.words }

  match token.kind {
    :symbol(symbol) => short_name(symbol)
    :name => token.words.map(word => "{word.first_chars(short_name_letters)}")
    :number => token.words
    :capital => ["cap"]
    :spaces => if token.words.is_empty() { [] } else { ["space"] }
    :indent => ["{line.indent_width}"]
  }
}

// This is how a lone space, which is usually just a pause, can be heard.
pub fn in_full(token: Token) -> List<Text> {
  claim not result.is_empty()
    and (result == token.words or (token.words.is_empty() and result == ["space"]))

  if token.words.is_empty() { ["space"] } else { token.words }
}
