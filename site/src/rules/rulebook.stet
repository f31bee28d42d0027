// The list of clauses, as it's edited and saved.
import json { Json }
import ./clauses { Clause }

pub type Rulebook { pub readonly clauses: List<Clause> }
  // Each clause has an id of its own, which stays with it when it's moved.
  // allow(slow-guard): Clauses are written by hand, so there are only dozens.
  claim every i, a in @clauses {
    every j, b in @clauses { i == j or a.id != b.id }
  }
  // The id 0 is kept for a clause that hasn't been added yet.
  claim every clause in @clauses { clause.id > 0 }

pub Rulebook is Json

pub fn Rulebook.new(clauses: [Clause]) -> Rulebook {
  Rulebook { clauses: List.filled_by(clauses.size, at => Clause { ..clauses[at], id: at + 1 }) }
}

pub fn Rulebook.position(self, id: Int) -> Int? { @clauses.find_where(clause => clause.id == id) }

// Adds the clause at the end, under a new id.
pub fn Rulebook.add(edit self, clause: Clause) {
  var id = 1
  while @position(id) is not none { id += 1 }
  @clauses.push(Clause { ..clause, id })
}

// Replaces the clause that has the same id, or adds this one if there's none.
pub fn Rulebook.put(edit self, clause: Clause) {
  if @position(clause.id) is some(at) { @clauses[at] = clause } else { @add(clause) }
}

pub fn Rulebook.with_clause(self, clause: Clause) -> Rulebook {
  var changed = self
  changed.put(clause)
  changed
}

pub fn Rulebook.remove(edit self, id: Int) {
  if @position(id) is some(at) { _ = @clauses.remove(at) }
}

pub fn Rulebook.move(edit self, id: Int, to: Size) {
  clause = @clauses.remove(@position(id) else return)
  @clauses.insert(min(to, @clauses.size), clause)
}
