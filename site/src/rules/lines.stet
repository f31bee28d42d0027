// Turns pasted code into lines, with all that a clause can ask about each.
import ./quotes { find_quoted }
import ./symbols { class_of }
import ./tokens { Token, tokenize }

pub const tab_width = 4

// How a line's indentation compares with that of the last line that wasn't blank. `respelled` is as
// wide, but has a different mix of tabs and spaces.
pub type Step = same | deeper | shallower | respelled

pub type Line {
  pub readonly written: Text,
  pub readonly tokens: List<Token>,
  pub readonly indent_width: Int,
  pub readonly step: Step,
}
  claim every column, c in @written.char_list() {
    if class_of(c) == :symbol {
      any token in @tokens { token.speaks(c, column) }
    }
  }

pub fn split_lines(code: Str) -> List<Line> {
  claim result.size == code.line_list().size
  claim every at, line in result { line.written.bytes == code.line_list()[at] }

  // `lines` drops a byte order mark from the start of a text, and that's a symbol like any other.
  padded = "\n{code}"
  texts = padded.lines()[1..]
  is_quoted = find_quoted(texts.join("\n").char_list())
  var lines = List<Line>(), start = 0, last_indent = List<Char>()
  for written in texts {
    chars = written.char_list()
    tokens = tokenize(chars, is_quoted[start..start + chars.size])
    indent = chars[..chars.find_where(c => class_of(c) != :blank) else chars.size]
    lines.push(Line {
      written,
      tokens,
      indent_width: width(indent),
      step: step(last_indent, indent),
    })

    if indent.size < chars.size { last_indent = indent }
    start += chars.size + 1
  }

  lines
}

fn width(indent: [Char]) -> Int {
  var columns = 0
  for blank in indent {
    columns += if blank == '\t' { tab_width - columns % tab_width } else { 1 }
  }

  columns
}

fn step(from: [Char], to: [Char]) -> Step {
  if from == to { return :same }
  if width(to) == width(from) { return :respelled }
  if width(to) > width(from) { :deeper } else { :shallower }
}
