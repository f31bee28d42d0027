// The list of clauses, as it's edited and saved.
import json { Json }
import ./clauses { Clause }

pub type Rulebook { pub readonly clauses: List<Clause> }
  // Each clause has an id of its own, which stays with it when it's moved.
  // allow(slow-guard): Clauses are written by hand, so there are only dozens.
  claim every i, a in @clauses {
    every j, b in @clauses { i == j or a.id != b.id }
  }
  // The id 0 is kept for a clause that hasn't been added yet.
  claim every clause in @clauses { clause.id > 0 }

pub Rulebook is Json

pub fn Rulebook.new(clauses: [Clause]) -> Rulebook {
  Rulebook { clauses: List.filled_by(clauses.size, at => Clause { ..clauses[at], id: at + 1 }) }
}

pub fn Rulebook.position(self, id: Int) -> Int? { @clauses.find_where(clause => clause.id == id) }

// Adds the clause at the end, under a new id.
pub fn Rulebook.add(edit self, clause: Clause) {
  var id = 1
  while @position(id) is not none { id += 1 }
  @clauses.push(Clause { ..clause, id })
}

// Replaces the clause that has the same id, or adds this one if there's none.
pub fn Rulebook.put(edit self, clause: Clause) {
  if @position(clause.id) is some(at) { @clauses[at] = clause } else { @add(clause) }
}

pub fn Rulebook.with_clause(self, clause: Clause) -> Rulebook {
  var changed = self
  changed.put(clause)
  changed
}

// Another tab may change the book while a clause is being edited. Returns the clause to put in the
// book as it now is. `opened` is what she started from, or none if she's writing a new one.
pub fn Rulebook.reconciled(self, edited: Clause, opened: Clause?) -> Clause {
  // Her edit is saved, and the only clause that it can replace is the one that she saw.
  claim any saved in @with_clause(result).clauses { saved.says_the_same_as(edited) }
  claim every clause in @clauses {
    @with_clause(result).clauses.has(clause)
      or (opened is some(seen) and clause.id == seen.id and clause.says_the_same_as(seen))
  }

  // If that one is still there, the edit takes its place, and leaves it on or off.
  claim every clause in @clauses {
    if opened is some(seen) and clause.id == seen.id and clause.says_the_same_as(seen) {
      result.id == clause.id and result.is_on == clause.is_on
    }
  }

  at = @position_if_unchanged(opened) else return Clause { ..edited, id: 0 }
  Clause { ..edited, id: @clauses[at].id, is_on: @clauses[at].is_on }
}

// An id alone isn't enough, since it's used again after a deletion or an import.
pub fn Rulebook.position_if_unchanged(self, opened: Clause?) -> Int? {
  seen = try opened
  at = try @position(seen.id)
  if @clauses[at].says_the_same_as(seen) { at } else { none }
}

pub fn Rulebook.remove(edit self, id: Int) {
  if @position(id) is some(at) { _ = @clauses.remove(at) }
}

pub fn Rulebook.move(edit self, id: Int, to: Size) {
  clause = @clauses.remove(@position(id) else return)
  @clauses.insert(min(to, @clauses.size), clause)
}
