// Makes up code and clauses from a seed. To see the ones that a test failed on, run
// `stet eval site/src/rules/generated.tests 'sample(SEED)'`.
import random
import ./clashes { find_clashes }
import ./clauses { Clause, Depth, Effect, Neighbor, Quoting, Snippets, Target }
import ./draft { DepthChoice, Draft, EffectChoice, NeighborChoice, TargetChoice }
import ./helpers { read_all, say, snippets }

const blanks: List<Text> = [" ", " ", "  ", "\t"]
const indents: List<Text> = ["", "", "", " ", "  ", "    ", "\t", "  \t", "\t "]

const visible: List<Text> = [
  "a", "A", "Ab", "s", "f", "paren", "for", "é", "É", "名", "AB", "AB名", "4", "12",
  "(", ")", "(", ")", ";", "=", "_", "\\", "\"", "\"", "'", "`", "'''", "→", "☃", "\u{200b}",
  "\u{feff}", "\u{338}", "\u{20d7}", "٣", "//",
]

const string_words: List<Text> = ["a", "A", "Ab", "aB", "for", "é", "名", "4", "12"]
const string_gaps: List<Text> = [" ", " ", " ", " ", "  ", "\t", ".", ".", ".", ". ", " .", ""]

// Each sample has only a few of the parts, so that its clauses often match and compete.
data Maker { dice: random.Rng, parts: List<Text> = [], lines: List<List<Text>> = [] }

pub fn sample(seed: u64) -> (Text, List<Clause>) {
  (code, clauses) = short_sample(seed)
  if seed % 3 != 0 { return (code, clauses) }
  (more_code, more_clauses) = long_strings_sample(seed)
  ("{code}\n{more_code}", clauses + more_clauses)
}

fn short_sample(seed: u64) -> (Text, List<Clause>) {
  var maker = Maker { dice: random.new(seed) }
  for _ in 0..5 { maker.parts.push(maker.pick(visible)) }
  for _ in 0..4 + maker.below(12) { maker.lines.push(maker.line()) }

  var clauses = List<Clause>()
  for part in copy maker.parts {
    if maker.one_in(2) {
      clauses.push(Clause { target: :written([part]), effect: :silence })
    }
  }

  for _ in 0..maker.below(10) { clauses.push(maker.clause()) }
  (maker.lines.map(line => line.join("")).join("\n"), clauses)
}

// Its Silence clauses are overridden by later ones, so that a change often uncovers them.
pub fn layered_sample(seed: u64) -> (Text, List<Clause>) {
  (code, clauses) = sample(seed)
  var dice = random.new(seed), layers = List<Clause>()
  for clause in clauses.filter(it => it.effect == :silence) {
    if dice.below(3) > 0 { layers.push(Clause { ..clause, effect: say("a") }) }
  }

  (code, clauses + layers)
}

// Its lines have strings of about three words and up, and some of its clauses are for long strings.
pub fn long_strings_sample(seed: u64) -> (Text, List<Clause>) {
  var maker = Maker { dice: random.new(seed), parts: ["\"", "."] }
  for _ in 0..3 { maker.parts.push(maker.pick(string_words)) }
  for _ in 0..1 + maker.below(2) { maker.lines.push(maker.string_line()) }
  for _ in 0..1 + maker.below(3) { maker.lines.push(maker.line()) }

  var clauses = List<Clause>()
  for _ in 0..maker.below(6) { clauses.push(maker.clause()) }
  for _ in 0..maker.below(4) {
    clauses.push(Clause { target: :written(maker.line_ending()), effect: say("end") })
  }

  for _ in 0..1 + maker.below(2) {
    clause = Clause { ..maker.clause(), target: :long_strings }
    clauses.insert(maker.below(clauses.size + 1), clause)
  }

  if maker.one_in(4) {
    fence: Text = maker.pick(["`", "```"])
    (first, last) = (maker.some_line(), maker.some_line())
    maker.lines += [[fence] + first, last + [fence]]
  }

  (maker.lines.map(line => line.join("")).join("\n"), clauses)
}

fn Maker.string_line(edit self) -> List<Text> {
  mark: Text = @pick(["\"", "\"", "\"", "`"])
  var line: List<Text> = [@pick(indents), mark]
  for _ in 0..3 + @below(5) {
    line += [@pick(copy @parts[2..]), @pick(string_gaps)].filter(part => not part.is_empty())
  }

  if @one_in(2) { _ = line.pop() }
  if not @one_in(6) { line.push(mark) }
  if @one_in(2) { line.push(@part()) }
  line
}

// Most lines are an earlier one with a small change or none, so that they often sound the same.
fn Maker.line(edit self) -> List<Text> {
  if @lines.is_empty() or @one_in(6) { return @fresh_line() }
  var line = @some_line()
  at = @below(line.size)
  match @below(5) {
    0 => line.insert(at + 1, @part())
    1 => line[at] = ""
    2 => line.swap(at, min(at + 1, line.size - 1))
    3 => line[0] = @pick(indents)
    else => {}
  }

  line
}

fn Maker.fresh_line(edit self) -> List<Text> {
  var line: List<Text> = [@pick(indents)]
  for _ in 0..@below(8) { line.push(@part()) }
  line
}

fn Maker.part(edit self) -> Text {
  if @one_in(4) { @pick(blanks) } else { @pick(copy @parts) }
}

fn Maker.clause(edit self) -> Clause {
  var target = Target.written(@snippets())
  if @one_in(4) { target = @pick([Target.capitals, :spaces, :indentation]) }
  effects = [Effect.silence, :silence, :silence, :shorten, :in_full, say("a"), say("left paren")]
  var clause = Clause { target, effect: @pick(effects), is_on: not @one_in(8) }
  if @one_in(4) { clause.previous = @neighbor() }
  if @one_in(4) { clause.next = @neighbor() }
  if @one_in(4) { clause.quoting = @pick([Quoting.inside, :outside]) }
  if @one_in(4) {
    clause.depth =
      @pick([Depth.flush, :indented, :at_least(2), :at_least(5), :same, :deeper, :shallower])
  }

  clause
}

fn Maker.neighbor(edit self) -> Neighbor {
  if @one_in(3) { return :written(@snippets()) }
  @pick([Neighbor.edge, :name, :number, :symbol, :space, :no_space])
}

// One part, and often a run of the code too.
fn Maker.snippets(edit self) -> Snippets {
  line = @some_line()
  start = @below(line.size)
  run = line[start..min(start + @below(4), line.size)].join("")
  snippets("{@pick(copy @parts)} {run}")
}

// A run near the end of a line, which often has a closing quote mark in it.
fn Maker.line_ending(edit self) -> Snippets {
  line = @some_line()
  end = line.size - @below(3)
  snippets("☃ {line[max(end - 2 - @below(3), 0)..max(end, 0)].join("")}")
}

fn Maker.some_line(edit self) -> List<Text> { @pick(copy @lines) }

fn Maker.pick<T: Copy>(edit self, choices: [T]) -> T { choices[@below(choices.size)] }

fn Maker.one_in(edit self, times: Int) -> Bool { @below(times) == 0 }

fn Maker.below(edit self, limit: Int) -> Int { @dice.below(limit) }

test "the samples have every kind of clause at work, and plenty of sound-alikes" {
  var used = List<Draft>(), runs = 0, turned_off = 0, with_clashes = 0
  for seed in 0..500 {
    (code, clauses) = sample(u64(seed))
    readings = read_all(code, clauses)
    pieces = readings.flat_map(reading => reading.pieces)
    used += pieces.filter_map(piece => piece.clause()).map(at => Draft.from(clauses[at]))
    runs += pieces.count(piece => piece.tokens.count(token => token.kind is :symbol(_)) > 1)
    turned_off += clauses.count(clause => not clause.is_on)
    if not find_clashes(readings).is_empty() { with_clashes += 1 }
  }

  expect Set.of(used.map(it => it.target)) == Set.of(TargetChoice.all)
  expect Set.of(used.map(it => it.effect)) == Set.of(EffectChoice.all)
  expect Set.of(used.map(it => it.previous.choice)) == Set.of(NeighborChoice.all)
  expect Set.of(used.map(it => it.next.choice)) == Set.of(NeighborChoice.all)
  expect Set.of(used.map(it => it.depth)) == Set.of(DepthChoice.all)
  expect Set.of(used.map(it => it.quoting)) == Set.of(Quoting.all)
  expect runs >= 100 and turned_off >= 100 and with_clashes >= 250
}
