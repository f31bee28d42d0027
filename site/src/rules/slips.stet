// The typing mistakes that could be made in a line.
import unicode
import ./lines { Line, split_lines }
import ./tokens { Token }

pub type SlipKind = left_out(Char) | swapped(from: Char, to: Char) | lost_capitals | indentation

// The line's characters from `start` up to `end` become `put`. `column` is where the symbol or the
// word is, which is after `start` if the blanks before it go too.
pub data Slip { line: Size, column: Size, kind: SlipKind, start: Size, end: Size, put: Text }

pub fn Slip.made_in(self, written: [Char]) -> Text {
  "{Text.from_chars(written[..@start])}{@put}{Text.from_chars(written[@end..])}"
}

// Makes the change in the code, and finds its line afresh from all of that.
pub fn Slip.line_in(self, lines: [Line]) -> Line {
  var texts = lines.map(line => line.written)
  texts[@line] = @made_in(lines[@line].written.char_list())
  split_lines("{texts.join("\n")}\n")[@line]
}

// Returns the slips of the line at `at`, by column and then in the order of SlipKind's cases.
pub fn slips_in(lines: [Line], at: Size) -> List<Slip> {
  claim every slip in result { slip.line == at }

  chars = lines[at].written.char_list()
  var slips = List<Slip>(), removals = Set<(Int, Int)>()
  for token in lines[at].tokens {
    column = Size(token.column)
    if token.kind is :symbol(symbol) {
      (start, end) = stretch_left_out(chars, column)
      if removals.add(leftmost_like(chars, start, end)) {
        slips.push(Slip { line: at, column, kind: :left_out(symbol), start, end, put: "" })
      }

      if partner(symbol) is some(other) {
        kind = SlipKind.swapped(symbol, other)
        slips.push(Slip { line: at, column, kind, start: column, end: column + 1, put: "{other}" })
      }
    } else if without_capitals(token) is some(put) {
      end = column + token.written.char_count()
      slips.push(Slip { line: at, column, kind: :lost_capitals, start: column, end, put })
    }
  }

  if lines[at].step != :same and not lines[at].is_blank() {
    (end, put) = (lines[at].indentation().size, lines[at].indentation_above)
    slips.push(Slip { line: at, column: 0, kind: :indentation, start: 0, end, put })
  }

  slips.sorted_by(slip => slip.column)
}

// Returns where the characters start and end that go when this symbol is left out.
fn stretch_left_out(chars: [Char], column: Size) -> (Size, Size) {
  var start = column, end = column + 1
  while chars.get(start - 1) is some(' ' | '\t') { start -= 1 }
  while chars.get(end) is some(' ' | '\t') { end += 1 }
  is_touched = (start == column and start > 0) or (end == column + 1 and end < chars.size)
  if is_touched { return (column, column + 1) }
  if end > column + 1 { (column, end) } else { (start, end) }
}

// Two removals leave the same text just if they slide left to the same place, as those in `==` do.
fn leftmost_like(chars: [Char], start: Int, end: Int) -> (Int, Int) {
  var shift = 0
  while shift < start and chars[start - shift - 1] == chars[end - shift - 1] { shift += 1 }
  (start - shift, end - shift)
}

const pairs: List<Char> = "<>+-*/&|=!.,:;'\"()[]\{}".char_list()

fn partner(symbol: Char) -> Char? {
  at = try pairs.find(symbol)
  pairs[if at % 2 == 0 { at + 1 } else { at - 1 }]
}

// A few capitals, such as ℝ, have no small letter to become.
fn without_capitals(token: Token) -> Text? {
  if token.kind != :name or not token.written.char_list().any(unicode.is_upper) { return none }
  lowered = unicode.lower(token.written)
  if lowered == token.written { none } else { lowered }
}
