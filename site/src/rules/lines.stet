// Turns pasted code into lines, with all that a clause can ask about each.
import ./indentation { Step, columns_of, indent_of, say_indentation_in_full, step, width }
import ./quotes { find_quoted }
import ./symbols { class_of, is_symbol_at }
import ./tokens { Token, no_indent, tokenize }

pub type Line {
  pub readonly written: Text,
  pub readonly tokens: List<Token>,
  pub readonly indent_width: Int,
  pub readonly indentation_above: Text,  // That of the last line before it that isn't blank.
  pub readonly step: Step,
}
  claim every column, c in @written.char_list() {
    if is_symbol_at(@written.char_list(), column) {
      any token in @tokens { token.speaks(c, column) }
    }
  }

// A line of nothing but spaces or tabs isn't blank, since its indentation is spoken.
pub fn Line.is_blank(self) -> Bool { @written.is_empty() }

pub fn Line.indentation(self) -> Text {
  if @tokens.first() is some(first) and first.kind == :indent { first.written } else { "" }
}

// The indentation of the last of these lines that isn't blank.
pub spec fn last_indent_of(lines: [Line]) -> [Char] {
  line = lines.last() else return []
  chars = line.written.char_list()
  if chars.is_empty() { last_indent_of(lines[..lines.size - 1]) } else { indent_of(chars) }
}

spec fn Line.is_measured_from(self, above: [Char]) -> Bool {
  indent = indent_of(@written.char_list())
  @indent_width == columns_of(indent)
    and @indentation_above.char_list() == above
    and (@step == :same) == (indent == above)
    and (@step == :deeper) == (columns_of(indent) > columns_of(above))
    and (@step == :shallower) == (columns_of(indent) < columns_of(above))
}

// Whether this line isn't blank, and is indented differently from the line above.
pub spec fn changes_indentation(lines: [Line], at: Int) -> Bool {
  require 0 <= at < lines.size

  chars = lines[at].written.char_list()
  not chars.is_empty() and indent_of(chars) != last_indent_of(lines[..at])
}

pub spec fn Line.indentation_is_said_by(self, words: [Text]) -> Bool {
  say_indentation_in_full(words, indent_of(@written.char_list()))
}

pub spec fn Line.starts_with_indentation(self) -> Bool {
  @tokens.first() is some(first) and first.kind == :indent and @indentation_is_said_by(first.words)
}

pub fn split_lines(code: Str) -> List<Line> {
  claim result.size == code.line_list().size
  claim every at, line in result { line.written.bytes == code.line_list()[at] }
  claim every at, line in result { line.is_measured_from(last_indent_of(result[..at])) }
  claim every at, line in result {
    if changes_indentation(result, at) { line.starts_with_indentation() }
  }

  // No line begins with any indentation but its own, and a blank one has none.
  claim every line in result {
    if line.tokens.first()?.kind == :indent {
      line.starts_with_indentation() and not line.is_blank()
    }
  }

  // `lines` drops a byte order mark from the start of a text, and that's a symbol like any other.
  padded = "\n{code}"
  texts = padded.lines()[1..]
  enclosures = find_quoted(texts.join("\n").char_list())
  var lines = List<Line>(), start = 0, last_indent = List<Char>()
  for written in texts {
    invariant last_indent == last_indent_of(lines)

    chars = written.char_list()
    var tokens = tokenize(chars, enclosures[start..start + chars.size])
    indent = chars[..chars.find_where(c => class_of(c) != :blank) else chars.size]
    if not chars.is_empty() and indent.is_empty() and not last_indent.is_empty() {
      // It's inside quotes if the line break before it is.
      tokens.insert(0, no_indent(enclosures[start - 1]))
    }

    lines.push(Line {
      written,
      tokens,
      indent_width: width(indent),
      indentation_above: Text.from_chars(last_indent),
      step: step(last_indent, indent),
    })

    prove indent == indent_of(chars)
    prove if not chars.is_empty() and indent != last_indent {
      lines[lines.size - 1].starts_with_indentation()
    }

    if not chars.is_empty() { last_indent = indent }
    start += chars.size + 1
  }

  lines
}
