// Finds what sits inside quotes, without knowing which language the code is in.
import ./symbols { class_of, is_mark }

// These are the letters that Python, Rust and C put right before a string.
const prefixes: List<Text> = ["b", "br", "f", "fr", "l", "r", "rb", "rf", "u"]

// Text between backticks that open on one line and close on another is inside quotes, but it isn't
// taken for a string. It's too often code: a fenced block, or the lines after a wrong guess.
pub type Enclosure = unquoted | string | backtick_block

data Mark { char: Char, size: Int }

// `left_open` has the marks that were still looking for a partner at the end, each with its place.
data Scan { enclosures: List<Enclosure>, left_open: List<(Int, Mark)> }

// Whether the line has had `//` or `# ` outside quotes, somewhere before `at`.
spec fn is_in_comment(chars: [Char], enclosures: [Enclosure], at: Int) -> Bool {
  any start in 0..at {
    (chars.get(start), chars.get(start + 1)) is (some('/'), some('/')) | (some('#'), some(' '))
      and enclosures.get(start) is some(:unquoted)
      and every between in start..at { chars.get(between) != '\n' }
  }
}

// Whether the characters from `start` up to `end` are all that's between one pair of marks.
spec fn is_quote(enclosures: [Enclosure], start: Int, end: Int) -> Bool {
  0 < start < end < enclosures.size
    and enclosures[start - 1] == :unquoted
    and enclosures[end] == :unquoted
    and every at in start..end { enclosures[at] != :unquoted }
}

// Whether the blocks are just the quotes that open with a backtick and have a line break in them.
spec fn has_right_blocks(chars: [Char], enclosures: [Enclosure]) -> Bool {
  enclosures.size == chars.size and every start in 1..chars.size {
    every end in start + 1..chars.size {
      if is_quote(enclosures, start, end) {
        every at in start..end {
          (enclosures[at] == :backtick_block)
            == (chars[start - 1] == '`' and any between in start..end { chars[between] == '\n' })
        }
      }
    }
  }
}

// Says for each character whether it's between a pair of quote marks. The marks themselves are
// outside, and a mark that's never closed opens nothing. In a comment, marks pair only within the
// line.
pub fn find_quoted(chars: [Char]) -> List<Enclosure> {
  claim result.size == chars.size
  claim has_right_blocks(chars, result)

  // No quote runs on from a comment into the next line.
  claim every at, c in chars {
    if c == '\n' and is_in_comment(chars, result, at) { result[at] == :unquoted }
  }

  scan(chars).enclosures
}

fn scan(chars: [Char]) -> Scan {
  claim result.enclosures.size == chars.size
  claim has_right_blocks(chars, result.enclosures)
  claim every at, c in chars {
    if c == '\n' and is_in_comment(chars, result.enclosures, at) {
      result.enclosures[at] == :unquoted
    }
  }

  var enclosures = List.filled(chars.size, Enclosure.unquoted), at = 0, has_comment = false
  var left_open = List<(Int, Mark)>()

  // Where the last search for each mark gave up. One that started before there would fail too.
  var gave_up = Map<Mark, Int>()
  while at < chars.size {
    invariant has_comment or not is_in_comment(chars, enclosures, at)
    invariant every later in max(at - 1, 0)..chars.size { enclosures[later] == :unquoted }
    invariant has_right_blocks(chars, enclosures)

    if chars[at] == '\n' { has_comment = false }
    if chars[at..] is ['/', '/', ..] | ['#', ' ', ..] { has_comment = true }
    if opening_mark(chars, at) is some(mark) and at >= (gave_up.get(mark) else 0) {
      end = quote_end(chars, at + mark.size, mark, has_comment)
      if mark.is_at(chars, end) and not has_lifetime(chars, [at, end]) {
        is_block = mark.char == '`' and chars[at + mark.size..end].has('\n')
        enclosures[at + mark.size..end].fill(if is_block { :backtick_block } else { :string })
        at = end + mark.size
        continue
      }

      gave_up[mark] = end
      if end >= chars.size { left_open.push((at, mark)) }
    }

    at += 1
  }

  Scan { enclosures, left_open }
}

// Returns one short line that has the same effect as these lines on the quotes of any that follow.
// It has the marks that they leave open, and a backslash to carry those on to the next line.
pub fn stand_in_before(lines: Str) -> Text {
  chars = "{lines}\n".char_list()
  "{scan(chars).left_open.map(((at, mark)) => mark.stand_in(chars, at)).join("")}\\"
}

// Returns two short lines that have the same effect as these on the quotes of any that come before.
// They have the marks that these could close. Those that reach only the next line are in the first.
pub fn stand_in_after(lines: Str) -> Text {
  chars = lines.char_list()
  var near = "", far = ""
  for char in ['"', '\'', '`'] {
    for mark in [Mark { char, size: 1 }, Mark { char, size: 3 }] {
      end = quote_end(chars, 0, mark, false)
      if not mark.is_at(chars, end) { continue }
      edit line = if mark.spans_lines() { far } else { near }
      line.add(mark.stand_in(chars, end))
    }
  }

  "{near}\n{far}"
}

// The mark at `at`, with as much around it as `has_lifetime` looks at.
fn Mark.stand_in(self, chars: [Char], at: Int) -> Text {
  before = if follows_lifetime_sign(chars, at) { "&" } else { "" }
  after = if precedes_letter(chars, at) { "a" } else { "" }
  "{before}{"{@char}".repeat(@size)}{after} "
}

fn opening_mark(chars: [Char], at: Int) -> Mark? {
  char = chars[at]
  if char is not ('"' | '\'' | '`') or is_apostrophe(chars, at) { return none }
  triple = Mark { char, size: 3 }
  if triple.is_at(chars, at) { triple } else { Mark { char, size: 1 } }
}

// The mark in "don't" or "users'" opens nothing, but the one in f'{x}' does.
fn is_apostrophe(chars: [Char], at: Int) -> Bool {
  if chars[at] != '\'' { return false }
  var start = at
  while start > 0 and class_of(chars[start - 1]) == :letter { start -= 1 }
  while start < at and is_mark(chars[start]) { start += 1 }
  start < at and not prefixes.has(Text.from_chars(chars[start..at]).lower_ascii())
}

// Rust's `<'a>` opens nothing that `&'a` could close. A real string hardly ever runs into a name.
fn has_lifetime(chars: [Char], marks: [Int]) -> Bool {
  marks.all(at => chars[at] == '\'' and precedes_letter(chars, at))
    and marks.any(at => follows_lifetime_sign(chars, at))
}

fn precedes_letter(chars: [Char], at: Int) -> Bool {
  chars.get(at + 1) is some(c) and class_of(c) == :letter
}

fn follows_lifetime_sign(chars: [Char], at: Int) -> Bool { chars.get(at - 1) is some('&' | '<') }

// Returns where the closing mark is, or else where it's too late for one.
fn quote_end(chars: [Char], from: Int, mark: Mark, has_comment: Bool) -> Int {
  claim if has_comment {
    every at in from..result { chars.get(at) != '\n' }
  }

  spans_lines = not has_comment and mark.spans_lines()
  var at = from
  while at < chars.size {
    if mark.is_at(chars, at) or (chars[at] == '\n' and not spans_lines) { break }
    is_escape = chars[at] == '\\' and not (has_comment and chars.get(at + 1) == '\n')
    at += if is_escape { 2 } else { 1 }
  }

  at
}

fn Mark.is_at(self, chars: [Char], at: Int) -> Bool {
  at + @size <= chars.size and chars[at..at + @size].all(c => c == @char)
}

fn Mark.spans_lines(self) -> Bool { @size == 3 or @char == '`' }
