// Finds the slips that she wouldn't hear, and groups them by kind.
import ./blame { responsible }
import ./clauses { Clause }
import ./lines { Line, split_lines }
import ./reading { read_line }
import ./slips { Slip, SlipKind, slips_in }
import ./surroundings { surroundings_of }

// `clauses` has the positions of those that are responsible.
data Hidden { slip: Slip, clauses: List<Int> }

// The hidden slips of one kind, in the code's order, and the clauses responsible for any of them.
pub data Group { key kind: SlipKind, slips: List<Slip> = [], clauses: List<Int> = [] }

// What a search found, with the code and the clauses that it was for.
pub type Answer { code: Text, clauses: List<Clause>, groups: List<Group> }
  claim @groups == find_hidden(@code, @clauses)

pub fn Answer.new(code: Str, clauses: [Clause]) -> Answer {
  Answer { code, clauses, groups: find_hidden(code, clauses) }
}

pub fn Answer.groups_for(self, code: Str, clauses: [Clause]) -> List<Group>? {
  // An old answer is never given as the current one.
  claim if result is some(groups) { groups == find_hidden(code, clauses) }
  claim (result is none) == (code != @code or clauses != @clauses)

  if code == @code and clauses == @clauses { @groups } else { none }
}

pub fn find_hidden(code: Str, clauses: [Clause]) -> List<Group> {
  by_kind(hidden_in(split_lines(code), clauses, _ => true))
}

// Returns the slips that these clauses hide, apart from those that are hidden `already`.
pub fn newly_hidden(code: Str, clauses: [Clause], already: [Group]) -> List<Group> {
  known = Set.of(already.flat_map(group => group.slips))
  by_kind(hidden_in(split_lines(code), clauses, slip => not known.has(slip)))
}

pub fn total(groups: [Group]) -> Int { groups.sum(group => group.slips.size) }

pub fn count_hidden(kind: SlipKind, lines: [Line], clauses: [Clause]) -> Int {
  hidden_in(lines, clauses, slip => slip.kind == kind).size
}

fn hidden_in(lines: [Line], clauses: [Clause], is_wanted: fn(Slip) -> Bool) -> List<Hidden> {
  around = surroundings_of(lines)
  var found = List<Hidden>()
  for at, line in lines {
    // The second of the pair is each slipped line in turn.
    var pair = List.filled(2, read_line(line, clauses))
    (chars, sound) = (line.written.char_list(), pair[0].sound())
    for slip in slips_in(lines, at) {
      if not is_wanted(slip) { continue }
      pair[1] = read_line(around[at].line_with(slip.made_in(chars)), clauses)
      if pair[1].sound() == sound {
        found.push(Hidden { slip, clauses: responsible([0, 1], pair) })
      }
    }
  }

  found
}

// The sort is stable, so ties stay in the order of their first slips.
fn by_kind(found: [Hidden]) -> List<Group> {
  var groups = Map<SlipKind, Group>()
  for hidden in found {
    edit group = groups.get_or_insert(hidden.slip.kind, Group { kind: hidden.slip.kind })
    group.slips.push(hidden.slip)
    group.clauses = Set.of(group.clauses + hidden.clauses).keys().sorted()
  }

  groups.values().sorted_by(group => -group.slips.size)
}
