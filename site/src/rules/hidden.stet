// Finds the slips that she wouldn't hear, and groups them by kind.
import ./blame { responsible }
import ./clauses { Clause }
import ./lines { Line, split_lines }
import ./reading { read_line }
import ./slips { Slip, SlipKind, slips_in }
import ./surroundings { Surroundings, surroundings_of }

const lines_a_step = 50

// `clauses` has the positions of those that are responsible.
data Hidden { slip: Slip, clauses: List<Int> }

// The hidden slips of one kind, in the code's order, and the clauses responsible for any of them.
pub data Group { key kind: SlipKind, slips: List<Slip> = [], clauses: List<Int> = [] }

// It goes a few lines at a time, since a browser is slow to stop a worker in the middle of a job.
pub type Search {
  code: Text,
  clauses: List<Clause>,
  lines: List<Line>,
  around: List<Surroundings>,
  next_line: Size = 0,
  found: List<Hidden> = [],
}

pub fn Search.new(code: Str, clauses: [Clause]) -> Search {
  lines = split_lines(code)
  Search { code, clauses, around: surroundings_of(lines), lines }
}

// Returns the answer once there are no lines left.
pub fn Search.step(edit self) -> Answer? {
  for _ in 0..lines_a_step {
    if @next_line == @lines.size {
      return Answer { code: @code, clauses: @clauses, groups: by_kind(@found) }
    }

    @found += hidden_on(@lines, @next_line, @around[@next_line], @clauses, _ => true)
    @next_line += 1
  }

  none
}

// What a search found, with the code and the clauses that it was for.
pub type Answer { code: Text, clauses: List<Clause>, groups: List<Group> }

// Does all of a search at once.
pub fn Answer.new(code: Str, clauses: [Clause]) -> Answer {
  var search = Search(code, clauses)
  loop {
    if search.step() is some(answer) { return answer }
  }
}

pub fn Answer.groups_for(self, code: Str, clauses: [Clause]) -> List<Group>? {
  // An old answer is never given as the current one.
  claim (result is none) == (code != @code or clauses != @clauses)

  if code == @code and clauses == @clauses { @groups } else { none }
}

// Returns the slips that these clauses hide, apart from those that are hidden `already`.
pub fn newly_hidden(code: Str, clauses: [Clause], already: [Group]) -> List<Group> {
  known = Set.of(already.flat_map(group => group.slips))
  by_kind(hidden_in(split_lines(code), clauses, slip => not known.has(slip)))
}

pub fn total(groups: [Group]) -> Int { groups.sum(group => group.slips.size) }

pub fn count_hidden(kind: SlipKind, lines: [Line], clauses: [Clause]) -> Int {
  hidden_in(lines, clauses, slip => slip.kind == kind).size
}

fn hidden_in(lines: [Line], clauses: [Clause], is_wanted: fn(Slip) -> Bool) -> List<Hidden> {
  var found = List<Hidden>()
  for at, around in surroundings_of(lines) {
    found += hidden_on(lines, at, around, clauses, is_wanted)
  }

  found
}

fn hidden_on(
  lines: [Line],
  at: Size,
  around: Surroundings,
  clauses: [Clause],
  is_wanted: fn(Slip) -> Bool,
) -> List<Hidden> {
  // The second of the pair is each slipped line in turn.
  var pair = List.filled(2, read_line(lines[at], clauses)), found = List<Hidden>()
  (chars, sound) = (lines[at].written.char_list(), pair[0].sound())
  for slip in slips_in(lines, at) {
    if not is_wanted(slip) { continue }
    pair[1] = read_line(around.line_with(slip.made_in(chars)), clauses)
    if pair[1].sound() == sound {
      found.push(Hidden { slip, clauses: responsible([0, 1], pair) })
    }
  }

  found
}

// The sort is stable, so ties stay in the order of their first slips.
fn by_kind(found: [Hidden]) -> List<Group> {
  var groups = Map<SlipKind, Group>()
  for hidden in found {
    edit group = groups.get_or_insert(hidden.slip.kind, Group { kind: hidden.slip.kind })
    group.slips.push(hidden.slip)
    group.clauses = Set.of(group.clauses + hidden.clauses).keys().sorted()
  }

  groups.values().sorted_by(group => -group.slips.size)
}
