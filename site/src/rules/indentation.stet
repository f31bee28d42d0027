// Measures the blanks that a line starts with. heard_indentation.stet proves that she hears them.
import ./symbols { blank_words }

const tab_width = 4

// How a line's indentation compares with that of the last line that wasn't blank. `respelled` is as
// wide, but has a different mix of tabs and spaces.
pub type Step = same | deeper | shallower | respelled

pub spec fn indent_of(chars: [Char]) -> [Char] {
  chars[..chars.find_where(c => c != ' ' and c != '\t') else chars.size]
}

// A tab goes to the next multiple of four.
pub spec fn columns_of(indent: [Char]) -> Int {
  claim result >= 0

  blank = indent.last() else return 0
  before = columns_of(indent[..indent.size - 1])
  if blank == '\t' { (before / 4 + 1) * 4 } else { before + 1 }
}

pub spec fn say_indentation_in_full(words: [Text], indent: [Char]) -> Bool {
  if indent.is_empty() {
    words == ["no", "indent"]
  } else {
    words == blank_words(indent) and not words.is_empty()
  }
}

pub fn width(indent: [Char]) -> Int {
  claim result == columns_of(indent)

  var columns = 0
  for blank in indent {
    columns += if blank == '\t' { tab_width - columns % tab_width } else { 1 }
  }

  columns
}

pub fn step(from: [Char], to: [Char]) -> Step {
  if from == to { return :same }
  if width(to) == width(from) { return :respelled }
  if width(to) > width(from) { :deeper } else { :shallower }
}
