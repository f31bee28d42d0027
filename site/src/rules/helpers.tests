import ./clauses { Clause, Effect, Snippets, parse_snippets, parse_words }
import ./line_reader { read_line }
import ./lines { split_lines }
import ./reading { Reading }
import ./review { Review }

pub fn snippets(typed: Str) -> Snippets { parse_snippets(typed) else panic("no snippets") }

pub fn say(typed: Str) -> Effect { :rename(parse_words(typed) else panic("no words")) }

pub fn clause(typed: Str, take effect: Effect) -> Clause {
  Clause { target: :written(snippets(typed)), effect }
}

pub fn capitals(take effect: Effect) -> Clause { Clause { target: :capitals, effect } }

pub fn spaces(take effect: Effect) -> Clause { Clause { target: :spaces, effect } }

pub fn indentation(take effect: Effect) -> Clause { Clause { target: :indentation, effect } }

pub fn long_strings(take effect: Effect) -> Clause { Clause { target: :long_strings, effect } }

pub fn read_all(code: Str, clauses: [Clause]) -> List<Reading> {
  split_lines(code).map(line => read_line(line, clauses))
}

// Returns the lines' words with a bar between them, and the words saved and spoken.
pub fn heard(code: Str, clauses: [Clause]) -> (Text, Int, Int) {
  review = Review(split_lines(code), clauses)
  lines = review.readings.map(reading => reading.words().join(" "))
  (lines.join(" | "), review.saved(), review.spoken_count)
}

// Reads the numbers back from a phrase such as "Lines 3, 5 and 9".
pub fn numbers_in(phrase: Str) -> List<Int> {
  phrase.replace(",", " ").words().list().filter_map(word => word.to_int())
}
