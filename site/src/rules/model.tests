// A slow, plain reader that works on characters. It shares only the classes and names of characters
// and the sounds of words with the real one, so keep the two apart.
import unicode
import ./clauses { Clause, Effect, Neighbor }
import ./generated
import ./helpers { read_all }
import ./quotes { find_quoted }
import ./slips { SlipKind }
import ./sounds { sound_of }
import ./symbols { Class, class_of, full_name, short_name }

// What's said for a stretch of so many units, and by which clause. If it's from a long string's
// words after the third, `tail` has the units where those start and end.
pub data Said {
  written: Text,
  units: Int,
  words: List<Text>,
  clause: Int?,
  tail: (Int, Int)? = none,
}

data Row {
  chars: List<Char>,
  quoted: List<Bool>,
  in_block: List<Bool>,
  follows_quoted_break: Bool,
  indent: List<Char>,
  indent_above: List<Char>,
}

// A symbol, a number, some blanks or one word of a name. An empty one is the capital of the next,
// unless it's a return to the margin.
data Unit { from: Int, to: Int, is_margin: Bool = false }

pub fn read_aloud(code: Str, clauses: [Clause]) -> List<List<Said>> {
  rows_of(code).map(row => row.read_aloud(clauses))
}

fn rows_of(code: Str) -> List<Row> {
  quoted = quoted_chars(code)
  in_block = block_chars(code.char_list(), quoted)
  var rows = List<Row>(), start = 0
  for text in code.split('\n') {
    if start == quoted.size { break }
    chars = text.char_list()
    indent = chars[..chars.find_where(c => c is not (' ' | '\t')) else chars.size]
    indent_above = rows.last_where(row => not row.chars.is_empty())?.indent else []
    rows.push(Row {
      chars,
      quoted: quoted[start..start + chars.size],
      in_block: in_block[start..start + chars.size],
      follows_quoted_break: start > 0 and quoted[start - 1],
      indent,
      indent_above,
    })

    start += chars.size + 1
  }

  rows
}

// One way that some lines are written, and their numbers, which count from 1.
pub data Written { text: Text, numbers: List<Int> }

// Finds the sets of sound-alikes by comparing every pair of lines.
pub fn sound_alikes(code: Str, clauses: [Clause]) -> List<List<Written>> {
  lines = read_aloud(code, clauses)
  texts = lines.map(line => line.map(said => said.written).join(""))
  sounds = lines.map(line => sound_of(line.flat_map(said => said.words)))
  positions = List.filled_by(lines.size, at => at)
  sets = Set.of(positions.map(a => positions.filter(b => sounds[a] == sounds[b]))).keys()
  sets
    .map(set => Set.of(set.map(at => texts[at])).keys().map(text => {
      Written { text, numbers: set.filter(at => texts[at] == text).map(at => at + 1) }
    }))
    .filter(set => set.size > 1)
}

// Whether some unit of the code is under a Silence clause by `then`, and isn't by `now`.
pub fn silences_more(code: Str, now: [Clause], then: [Clause]) -> Bool {
  (before, after) = (silenced_units(code, now), silenced_units(code, then))
  List.filled_by(after.size, at => after[at] and not before[at]).has(true)
}

fn silenced_units(code: Str, clauses: [Clause]) -> List<Bool> {
  read_aloud(code, clauses).flatten().flat_map(said => {
    List.filled(said.units, said.clause is some(at) and clauses[at].effect is :silence)
  })
}

// A line as it is after a slip.
pub data Slipped { line: Int, column: Int, kind: SlipKind, text: Text }

pub fn slips(code: Str, line: Int) -> List<Slipped> {
  row = rows_of(code)[line]
  var all = List<Slipped>()
  for unit in row.units().filter(it => it.from < it.to) {
    (column, text) = (unit.from, row.text(unit))
    (before, after) = (Text.from_chars(row.chars[..column]), Text.from_chars(row.chars[unit.to..]))
    if row.class(column) == :symbol {
      symbol = row.chars[column]
      all.push(Slipped { line, column, kind: :left_out(symbol), text: closed_up(before, after) })
      for pair in ["<>", "+-", "*/", "&|", "=!", ".,", ":;", "'\"", "()", "[]", "\{}"] {
        if not pair.contains(text) { continue }
        other = pair.replace(text, "").char_list()[0]
        all.push(Slipped {
          line,
          column,
          kind: :swapped(symbol, other),
          text: "{before}{other}{after}",
        })
      }
    } else if row.is_upper(column) {
      all.push(Slipped {
        line,
        column,
        kind: :lost_capitals,
        text: before + unicode.lower(text) + after,
      })
    }
  }

  if not row.chars.is_empty() {
    text = Text.from_chars(row.indent_above + row.chars[row.indent.size..])
    all.push(Slipped { line, column: 0, kind: :indentation, text })
  }

  var seen = Set.of([Text.from_chars(row.chars)]), distinct = List<Slipped>()
  for slipped in all.sorted_by(it => it.column) {
    if seen.add(slipped.text) { distinct.push(slipped) }
  }

  distinct
}

// Makes each slip in the code, and reads all of the code again to hear its line.
pub fn hidden_slips(code: Str, clauses: [Clause]) -> List<Slipped> {
  var hidden = List<Slipped>()
  for line, row in rows_of(code) {
    sound = row.sound(clauses)
    hidden += slips(code, line)
      .filter(it => rows_of(it.made_in(code))[line].sound(clauses) == sound)
  }

  hidden
}

pub fn Slipped.made_in(self, code: Str) -> Text {
  var texts = code.split('\n').list().map(text => "{text}")
  texts[@line] = @text
  "{texts.join("\n")}\n"
}

fn Row.sound(self, clauses: [Clause]) -> Text {
  sound_of(@read_aloud(clauses).flat_map(said => said.words))
}

// Joins what was before and after a symbol that's left out.
fn closed_up(before: Str, after: Str) -> Text {
  blanks = ascii_set(" \t")
  (left, right) = (before.trim_end_chars(blanks), after.trim_start_chars(blanks))
  if (left == before and left != "") or (right == after and right != "") { return before + after }
  if right != after { before + right } else { left + after }
}

// It knows nothing of lifetimes, which need a `&` or a `<`. quotes.tests has those.
fn quoted_chars(code: Str) -> List<Bool> {
  chars = code.char_list()
  var quoted = List<Bool>()
  while quoted.size < chars.size {
    (before, rest) = (chars[..quoted.size], Text.from_chars(chars[quoted.size..]))
    classes = List.filled_by(before.size, at => class_at(before, at))
    word = before[(classes.find_last_where(class => class != :letter) else -1) + 1..]
    is_prefix = Text.from_chars(word).lower_ascii() is "" | "b" | "br" | "f" | "fr" | "l" | "r"
      | "rb" | "rf" | "u"
    is_in_comment = has_comment(before, quoted)
    if ["\"\"\"", "'''", "```", "\"", "'", "`"].first_where(it => rest.starts_with(it))
          is some(mark)
        and (is_prefix or not mark.starts_with("'"))
        and size_inside(rest[mark.size..].char_list(), mark, is_in_comment) is some(size) {
      quoted += List.filled(mark.size, false)
        + List.filled(size, true)
        + List.filled(mark.size, false)
    } else {
      quoted.push(false)
    }
  }

  quoted
}

// Which characters are between backticks that open on one line and close on another.
fn block_chars(chars: [Char], quoted: [Bool]) -> List<Bool> {
  var in_block = List.filled(chars.size, false)
  for at, c in chars {
    if c != '\n' or not quoted[at] { continue }
    opening = quoted[..at].find_last_where(it => not it) else panic("no opening mark")
    closing = at + (quoted[at..].find(false) else panic("no closing mark"))
    if chars[opening] == '`' { in_block[opening + 1..closing].fill(true) }
  }

  in_block
}

// Whether the last line of this code has `//` or `# ` outside quotes.
fn has_comment(code: [Char], quoted: [Bool]) -> Bool {
  outside = List.filled_by(code.size, at => if quoted[at] { 'x' } else { code[at] })
  line = Text.from_chars(outside[(code.find_last_where(c => c == '\n') else -1) + 1..])
  line.contains("//") or line.contains("# ")
}

fn size_inside(rest: [Char], mark: Str, is_in_comment: Bool) -> Int? {
  var is_escaped = false
  for at, c in rest {
    if is_in_comment and c == '\n' { return none }
    if not is_escaped and Text.from_chars(rest[at..]).starts_with(mark) { return at }
    if not is_escaped and c == '\n' and mark is "\"" | "'" { return none }
    is_escaped = c == '\\' and not is_escaped
  }

  none
}

fn Row.read_aloud(self, clauses: [Clause]) -> List<Said> {
  units = @units()
  tails = @tails(units, clauses)
  var said = List<Said>(), at = 0
  while at < units.size {
    if tails.first_where(it => it.taken.has(at)) is some(tail) {
      from = at
      while tail.taken.has(at) { at += 1 }
      is_first = not said.any(it => it.tail == tail.span)
      words: List<Text> = match clauses[tail.clause].effect {
        :silence => []
        :rename(hers) => if is_first { hers } else { [] }
        :shorten => if is_first { ["more"] } else { [] }
        :in_full => units[from..at].flat_map(unit => @words(unit))
      }

      written = units[from..at].map(unit => @text(unit)).join("")
      said.push(Said { written, units: at - from, words, clause: tail.clause, tail: tail.span })
      continue
    }

    best = @best_match(units, at, clauses)
    run = units[at..best?.0 else (at + 1)]
    words = match best {
      some((_, position)) => @words_by(clauses[position].effect, run)
      none => @words(run[0])
    }

    said.push(Said {
      written: run.map(unit => @text(unit)).join(""),
      units: run.size,
      words,
      clause: best?.1,
    })

    at += run.size
  }

  said
}

// Returns where the winning run ends, and its clause.
fn Row.best_match(self, units: [Unit], at: Int, clauses: [Clause]) -> (Int, Int)? {
  var matches = List<(Int, Int)>()
  for end in at + 1..=units.size {
    for position, clause in clauses {
      if clause.target != :long_strings and @matches(clause, units[at..end]) {
        matches.push((end, position))
      }
    }
  }

  matches.max()
}

// The units that a clause takes from a long string.
data Tail { clause: Int, span: (Int, Int), taken: List<Int> }

fn Row.tails(self, units: [Unit], clauses: [Clause]) -> List<Tail> {
  var tails = List<Tail>(), words = List<Int>()
  for at in 0..=units.size {
    if units.get(at) is some(unit) and @quoted[unit.from] and not @in_block[unit.from] {
      if unit.from < unit.to and @class(unit.from) is :letter | :digit { words.push(at) }
      continue
    }

    if words.size > 3 and @tail(units, words[3..], at, clauses) is some(tail) { tails.push(tail) }
    words.clear()
  }

  tails
}

// `words` are a string's words after the third, and `close` is where the string ends.
fn Row.tail(self, units: [Unit], words: [Int], close: Int, clauses: [Clause]) -> Tail? {
  (start, end) = (@with_lead(units, words[0])[0], words[words.size - 1] + 1)
  clause = try clauses.find_last_where(it => {
    it.target == :long_strings and @matches(it, units[start..end])
  })

  if @best_match(units, start, clauses) is some(rival) and rival > (end, clause) { return none }

  // The words are left that other clauses' runs join to the closing mark, with no break between.
  reaches = List.filled_by(close, at => if at < start {
    0
  } else {
    @best_match(units, at, clauses)?.0 else 0
  })

  taken = words.filter(word => {
    List
      .filled_by(close - word, it => word + it + 1)
      .any(gap => reaches[..gap].all(it => it <= gap))
  })

  Tail { clause, span: (start, end), taken: taken.flat_map(word => @with_lead(units, word)) }
}

// A word's unit, after those of the blanks and the capital that it has just before it.
fn Row.with_lead(self, units: [Unit], word: Int) -> List<Int> {
  var found: List<Int> = [word]
  if @is_upper(units[word].from) { found.insert(0, word - 1) }
  if @class(units[word].from - 1) == :blank { found.insert(0, found[0] - 1) }
  found
}

fn Row.class(self, at: Int) -> Class { class_at(@chars, at) }

fn class_at(chars: [Char], at: Int) -> Class {
  is_mark = unicode.category(chars[at]).label.starts_with("M")
  if is_mark and (at == 0 or class_at(chars, at - 1) != :letter) { return :symbol }
  class_of(chars[at])
}

fn Row.units(self) -> List<Unit> {
  var units = List<Unit>(), from = 0
  if not @chars.is_empty() and @indent.is_empty() and not @indent_above.is_empty() {
    units.push(Unit { from: 0, to: 0, is_margin: true })
  }

  for to in 1..=@chars.size {
    if not @breaks_at(to) { continue }
    if @is_upper(from) { units.push(Unit { from, to: from }) }
    units.push(Unit { from, to })
    from = to
  }

  units
}

fn Row.breaks_at(self, at: Int) -> Bool {
  if at == 0 or at == @chars.size { return true }
  class = @class(at)
  if class == :symbol or class != @class(at - 1) { return true }
  if @is_upper(at) {
    begins_word =
      @is_lower(at + 1) and not @is_plural(at + 1) and not @is_caseless(@past_accents(at + 1, 1))
    return @is_lower(at - 1) or begins_word
  }

  before = @past_accents(at - 1, -1)
  @is_plural(at) or (@is_caseless(at) and @is_upper(before) and @is_upper(before - 1))
}

// Of the scripts that have no capitals, the samples have only Chinese. tokens.tests has the others.
fn Row.is_caseless(self, at: Int) -> Bool { @chars.get(at) is some('\u{4e00}'..='\u{9fff}') }

fn Row.past_accents(self, from: Int, step: Int) -> Int {
  var at = from
  while @is_lower(at) and unicode.category(@chars[at]).label.starts_with("M") { at += step }
  at
}

// The s of URLs.
fn Row.is_plural(self, at: Int) -> Bool {
  @is_upper(at - 2) and @is_upper(at - 1) and @chars[at] == 's' and not @is_lower(at + 1)
}

fn Row.is_upper(self, at: Int) -> Bool {
  @chars.get(at) is some(c) and @class(at) == :letter and unicode.is_upper(c)
}

fn Row.is_lower(self, at: Int) -> Bool {
  @chars.get(at) is some(c) and @class(at) == :letter and not unicode.is_upper(c)
}

fn Row.text(self, unit: Unit) -> Text { Text.from_chars(@chars[unit.from..unit.to]) }

fn Row.matches(self, clause: Clause, run: [Unit]) -> Bool {
  last = run[run.size - 1]
  (from, to) = (run[0].from, last.to)
  is_blank = run.size == 1 and @class(from) == :blank
  is_target = match clause.target {
    _ if run[0].is_margin => run.size == 1 and clause.target == :indentation
    :written(snippets) => snippets.has(@text(Unit { from, to })) and last.from < last.to
    :capitals => from == to
    :spaces => is_blank and from > 0
    :indentation => is_blank and from == 0
    :long_strings => true  // It's only asked about a string's words after the third.
  }

  is_at_depth = match clause.depth {
    :any_depth => true
    :flush => @indent.is_empty()
    :indented => not @indent.is_empty()
    :at_least(columns) => width(@indent) >= columns
    :same => @indent == @indent_above
    :deeper => width(@indent) > width(@indent_above)
    :shallower => width(@indent) < width(@indent_above)
  }

  quoted: List<Bool> = if run[0].is_margin {
    [@follows_quoted_break]
  } else {
    @quoted[from..max(to, from + 1)]
  }

  has_quoting = match clause.quoting {
    :anywhere => true
    :inside => not quoted.has(false)
    :outside => not quoted.has(true)
  }

  clause.is_on
    and is_target
    and is_at_depth
    and has_quoting
    and @is_beside(clause.previous, from - 1, -1)
    and @is_beside(clause.next, to, 1)
}

fn width(indent: [Char]) -> Int {
  var columns = 0
  for blank in indent {
    columns += 1
    while blank == '\t' and columns % 4 != 0 { columns += 1 }
  }

  columns
}

// `touching` is the character next to the run, and `step` leads away from the run.
fn Row.is_beside(self, neighbor: Neighbor, touching: Int, step: Int) -> Bool {
  var at = touching
  while @chars.get(at) is some(' ' | '\t') { at += step }
  class = @chars.get(at).map(_ => @class(at))
  match neighbor {
    :anything => true
    :edge => class is none
    :name => class is some(:letter)
    :number => class is some(:digit)
    :symbol => class is some(:symbol)
    :space => at != touching and at >= 0  // Indentation isn't a space.
    :no_space => at == touching and class is not none
    :written(snippets) => snippets.any(snippet => {
      from = if step > 0 { at } else { at + 1 - snippet.char_count() }
      to = from + snippet.char_count()
      0 <= from
        and to <= @chars.size
        and @text(Unit { from, to }) == snippet
        and @breaks_at(from)
        and @breaks_at(to)
    })
  }
}

fn Row.words(self, unit: Unit) -> List<Text> {
  if unit.is_margin { return ["no", "indent"] }
  if unit.from == unit.to {
    is_all_caps = @is_upper(unit.from + 1) and not @breaks_at(unit.from + 1)
    return if is_all_caps { ["all", "caps"] } else { ["cap"] }
  }

  match @class(unit.from) {
    :symbol => full_name(@chars[unit.from])
    :letter | :digit => [unicode.lower(@text(unit))]
    :blank if @is_pause(unit) => []
    :blank =>
      @text(unit).replace(" \t", " ,\t").replace("\t ", "\t, ").split(',').list().flat_map(counted)
  }
}

fn Row.is_pause(self, unit: Unit) -> Bool {
  if @text(unit) != " " or unit.from == 0 or unit.to == @chars.size { return false }
  is_by_symbol = @class(unit.from - 1) == :symbol or @class(unit.to) == :symbol
  not (@quoted[unit.from] and is_by_symbol)
}

fn counted(blanks: Str) -> List<Text> {
  match blanks {
    " " => ["space"]
    "\t" => ["tab"]
    else => ["{blanks.size}", if blanks.has(' ') { "spaces" } else { "tabs" }]
  }
}

fn Row.words_by(self, effect: Effect, run: [Unit]) -> List<Text> {
  match effect {
    :rename(words) => words
    :silence => []
    :shorten => run.flat_map(unit => @short_words(unit))
    :in_full => run.flat_map(unit => if @text(unit) == " " { counted(" ") } else { @words(unit) })
  }
}

fn Row.short_words(self, unit: Unit) -> List<Text> {
  if unit.is_margin { return ["0"] }
  if unit.from == unit.to { return ["cap"] }
  match @class(unit.from) {
    :symbol => short_name(@chars[unit.from])
    :letter => ["{unicode.lower(@text(unit)).first_chars(4)}"]
    :digit => [@text(unit)]
    :blank if unit.from == 0 => ["{width(@indent)}"]
    :blank => if @is_pause(unit) { [] } else { ["space"] }
  }
}

test "every piece has the text, the words and the clause that the plain reader gives" (seed: u64) {
  (code, clauses) = each(generated.sample(seed), generated.long_strings_sample(seed))
  expected = read_aloud(code, clauses)
  readings = read_all(code, clauses)
  expect readings.size == expected.size
  for at, reading in readings {
    expect reading.pieces.map(it => Said {
      written: it.written(),
      units: it.tokens.size,
      words: it.words,
      clause: it.clause(),
      tail: it.tail().map(tail => (tail.start, tail.end)),
    }) == expected[at]
  }
}

test "the quotes in every short run of marks, escapes and comments are the plain reader's" {
  parts: List<Text> = each(
    ["\\", "\"", "'", "'''", "a", "\n"],
    ["\\", "\"", "`", "'''", "//", "\n"],
    ["/", "#", " ", "\t", "`", "\n"],
  )
  var codes: List<Text> = [""]
  for _ in 0..6 {
    codes = codes.flat_map(code => parts.map(part => code + part))
  }

  for code in codes {
    (found, quoted) = (find_quoted(code.char_list()), quoted_chars(code))
    expect found.map(it => it != :unquoted) == quoted
    expect found.map(it => it == :backtick_block) == block_chars(code.char_list(), quoted)
  }
}
