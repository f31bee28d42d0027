// Finds the slips that she wouldn't hear, and groups them by kind.
import ./blame { responsible }
import ./clauses { Clause }
import ./line_reader { read_line }
import ./lines { Line, split_lines }
import ./slips { Slip, SlipKind, slips_in }
import ./surroundings { Surroundings, surroundings_of }

const lines_a_step = 50

// `clauses` has the positions of those that are responsible.
data Hidden { slip: Slip, clauses: List<Int> }

// The hidden slips of one kind, in the code's order, and the clauses responsible for any of them.
pub data Group { key kind: SlipKind, slips: List<Slip> = [], clauses: List<Int> = [] }

spec fn sounds_the_same(slip: Slip, line: Line, around: Surroundings, clauses: [Clause]) -> Bool {
  slipped = around.line_with(slip.made_in(line.written.char_list()))
  read_line(slipped, clauses).sound() == read_line(line, clauses).sound()
}

// Whether it has just those of these slips that leave the line sounding as it did.
spec fn are_the_unheard(
  found: [Hidden],
  slips: [Slip],
  line: Line,
  around: Surroundings,
  clauses: [Clause],
) -> Bool {
  (every slip in slips {
    not sounds_the_same(slip, line, around, clauses) or slips_of(found).has(slip)
  })
    and every hidden in found {
      slips.has(hidden.slip) and sounds_the_same(hidden.slip, line, around, clauses)
    }
}

// Whether the groups have these slips and no others, each under its kind.
spec fn lists_just(groups: [Group], slips: [Slip]) -> Bool {
  (every slip in slips {
    any group in groups { group.slips.has(slip) }
  })
    and every group in groups {
      not group.slips.is_empty()
        and every slip in group.slips { slip.kind == group.kind and slips.has(slip) }
    }
}

spec fn slips_of(found: [Hidden]) -> [Slip] { found.map(hidden => hidden.slip) }

// It goes a few lines at a time, since a browser is slow to stop a worker in the middle of a job.
pub type Search {
  code: Text,
  clauses: List<Clause>,
  lines: List<Line>,
  around: List<Surroundings>,
  found: List<List<Hidden>> = [],
}
  claim @lines == split_lines(@code) and @around == surroundings_of(@lines)
  claim @found.size <= @lines.size == @around.size
  claim every at, hidden in @found { hidden == hidden_on(@lines, at, @around[at], @clauses) }

pub fn Search.new(code: Str, clauses: [Clause]) -> Search {
  lines = split_lines(code)
  Search { code, clauses, around: surroundings_of(lines), lines }
}

// Returns the answer once there are no lines left.
pub fn Search.step(edit self) -> Answer? {
  for at in @found.size..min(@found.size + lines_a_step, @lines.size) {
    invariant @found.size == at
    invariant every line, hidden in @found {
      hidden == hidden_on(@lines, line, @around[line], @clauses)
    }

    @found.push(hidden_on(@lines, at, @around[at], @clauses))
  }

  if @found.size < @lines.size { return none }
  prove if hidden_by_line(@lines, @clauses) returns all {
    all.size == @found.size and every at, hidden in all { hidden == @found[at] }
  }

  prove if hidden_by_line(@lines, @clauses) returns all { all == @found }
  Answer { code: @code, clauses: @clauses, groups: by_kind(@found.flatten()) }
}

// What a search found, with the code and the clauses that it was for.
pub type Answer { code: Text, clauses: List<Clause>, groups: List<Group> }
  claim if find_hidden(@code, @clauses) returns all { @groups == all }

pub fn Answer.new(code: Str, clauses: [Clause]) -> Answer {
  Answer { code, clauses, groups: find_hidden(code, clauses) }
}

pub fn Answer.groups_for(self, code: Str, clauses: [Clause]) -> List<Group>? {
  // An old answer is never given as the current one.
  claim if find_hidden(code, clauses) returns all { result is none or result == all }
  claim (result is none) == (code != @code or clauses != @clauses)

  if code == @code and clauses == @clauses { @groups } else { none }
}

pub fn find_hidden(code: Str, clauses: [Clause]) -> List<Group> {
  by_kind(hidden_by_line(split_lines(code), clauses).flatten())
}

// Returns the slips that these clauses hide, apart from those that are hidden `already`.
pub fn newly_hidden(code: Str, clauses: [Clause], already: [Group]) -> List<Group> {
  known = Set.of(already.flat_map(group => group.slips))
  by_kind(hidden_where(split_lines(code), clauses, slip => not known.has(slip)))
}

pub fn count_hidden(kind: SlipKind, lines: [Line], clauses: [Clause]) -> Int {
  hidden_where(lines, clauses, slip => slip.kind == kind).size
}

pub fn total(groups: [Group]) -> Int { groups.sum(group => group.slips.size) }

fn hidden_where(lines: [Line], clauses: [Clause], is_wanted: fn(Slip) -> Bool) -> List<Hidden> {
  var found = List<Hidden>()
  for at, around in surroundings_of(lines) {
    found += hidden_among(slips_in(lines, at).filter(is_wanted), lines[at], around, clauses)
  }

  found
}

fn hidden_by_line(lines: [Line], clauses: [Clause]) -> List<List<Hidden>> {
  claim result.size == lines.size
  claim every at, hidden in result {
    hidden == hidden_on(lines, at, surroundings_of(lines)[at], clauses)
  }

  around = surroundings_of(lines)
  List.filled_by(lines.size, at => hidden_on(lines, at, around[at], clauses))
}

fn hidden_on(lines: [Line], at: Size, around: Surroundings, clauses: [Clause]) -> List<Hidden> {
  require at < lines.size
  claim are_the_unheard(result, slips_in(lines, at), lines[at], around, clauses)

  hidden_among(slips_in(lines, at), lines[at], around, clauses)
}

fn hidden_among(
  slips: [Slip],
  line: Line,
  around: Surroundings,
  clauses: [Clause],
) -> List<Hidden> {
  claim are_the_unheard(result, slips, line, around, clauses)

  // The second of the pair is each slipped line in turn.
  var pair = List.filled(2, read_line(line, clauses)), found = List<Hidden>()
  (chars, sound) = (line.written.char_list(), pair[0].sound())
  for done, slip in slips {
    invariant every tried in slips[..done] {
      if sounds_the_same(tried, line, around, clauses) { slips_of(found).has(tried) }
    }

    invariant every hidden in found {
      slips.has(hidden.slip) and sounds_the_same(hidden.slip, line, around, clauses)
    }

    pair[1] = read_line(around.line_with(slip.made_in(chars)), clauses)
    if pair[1].sound() == sound {
      found.push(Hidden { slip, clauses: responsible([0, 1], pair) })
    }
  }

  found
}

// The sort is stable, so ties stay in the order of their first slips.
fn by_kind(found: [Hidden]) -> List<Group> {
  claim lists_just(result, slips_of(found))
  claim every at in 1..result.size { result[at - 1].slips.size >= result[at].slips.size }

  var groups = Map<SlipKind, Group>()
  for done, hidden in found {
    invariant every slip in slips_of(found[..done]) {
      groups.get(slip.kind) is some(group) and group.slips.has(slip)
    }

    invariant every kind, group in groups {
      group.kind == kind
        and not group.slips.is_empty()
        and every slip in group.slips { slip.kind == kind and slips_of(found).has(slip) }
    }

    edit group = groups.get_or_insert(hidden.slip.kind, Group { kind: hidden.slip.kind })
    group.slips.push(hidden.slip)
    group.clauses = Set.of(group.clauses + hidden.clauses).keys().sorted()
  }

  groups.values().sorted_by(group => -group.slips.size)
}
