// A clause as it stands in the form, where it may be half filled in.
import ./clauses {
  Clause, Columns, Depth, Effect, Neighbor, Quoting, Target, parse_snippets, parse_words,
}
import ./rulebook { Rulebook }

pub table TargetChoice | label: Str {
  written              | "Symbols or names"
  capitals             | "Capital letters"
  indentation          | "Indentation"
  spaces               | "Spaces within a line"
  long_strings         | "Long strings"
}

pub table EffectChoice | label: Str      | hint: Str {
  rename               | "Rename"        | "Says your own words."
  shorten              | "Shorten"       | "Says one word for a symbol, four letters of a name, an indent's width, or “more” for a long string."
  silence              | "Silence"       | "Says nothing."
  in_full              | "Speak in full" | "Makes an exception to an earlier clause."
}

pub table NeighborChoice | label: Str {
  anything               | "Anything"
  edge                   | "Nothing"
  name                   | "A name"
  number                 | "A number"
  symbol                 | "Any symbol"
  space                  | "A space"
  no_space               | "Something, with no space"
  written                | "Certain symbols or names"
}

pub table DepthChoice | label: Str {
  any_depth           | "Any"
  flush               | "Not indented"
  indented            | "Indented"
  at_least            | "At least so many columns"
  same                | "Like the line above"
  deeper              | "More than the line above"
  shallower           | "Less than the line above"
}

// Each is named for the field that has to be corrected.
pub table Problem | message: Str {
  snippets        | "Type the symbols or names that the clause is for."
  words           | "Type the words to say, in letters or digits. To say nothing, choose Silence."
  previous        | "Type the symbols or names that have to come before."
  next            | "Type the symbols or names that have to come after."
  columns         | "Type a whole number of columns, from 1 up."
}

pub data NeighborDraft { choice: NeighborChoice = :anything, snippets: Text = "" }

pub data Draft {
  id: Int = 0,
  target: TargetChoice = :written,
  snippets: Text = "",
  effect: EffectChoice = :rename,
  words: Text = "",
  previous: NeighborDraft = NeighborDraft {},
  next: NeighborDraft = NeighborDraft {},
  depth: DepthChoice = :any_depth,
  columns: Text = "",
  quoting: Quoting = :anywhere,
  is_on: Bool = true,
}

pub fn Draft.from(clause: Clause) -> Draft {
  Draft {
    id: clause.id,
    target: target_choice(clause.target),
    snippets: if clause.target is :written(snippets) { snippets.join(" ") } else { "" },
    effect: effect_choice(clause.effect),
    words: if clause.effect is :rename(words) { words.join(" ") } else { "" },
    previous: neighbor_draft(clause.previous),
    next: neighbor_draft(clause.next),
    depth: depth_choice(clause.depth),
    columns: if clause.depth is :at_least(columns) { "{columns}" } else { "" },
    quoting: clause.quoting,
    is_on: clause.is_on,
  }
}

pub fn Draft.about(take target: Target) -> Draft {
  Draft { ..Draft.from(Clause { target, effect: :silence }), effect: :rename }
}

// Fails with the first problem, in the order of the form.
pub fn Draft.clause(self) -> Clause fails Problem {
  target: Target = match @target {
    :written => :written(parse_snippets(@snippets) else fail Problem.snippets)
    :capitals => :capitals
    :indentation => :indentation
    :spaces => :spaces
    :long_strings => :long_strings
  }

  effect: Effect = match @effect {
    :rename => :rename(parse_words(@words) else fail Problem.words)
    :shorten => :shorten
    :silence => :silence
    :in_full => :in_full
  }

  previous = @previous.neighbor() else fail Problem.previous
  next = @next.neighbor() else fail Problem.next
  depth = @chosen_depth() else fail Problem.columns
  Clause { id: @id, target, effect, previous, next, depth, quoting: @quoting, is_on: @is_on }
}

// What saving would put in the book as it now is. `original` is the clause that she opened, if any.
pub fn Draft.clause_to_save(self, book: Rulebook, original: Clause?) -> Clause fails Problem {
  book.reconciled(@clause(), original)
}

fn NeighborDraft.neighbor(self) -> Neighbor? {
  match @choice {
    :anything => :anything
    :edge => :edge
    :name => :name
    :number => :number
    :symbol => :symbol
    :space => :space
    :no_space => :no_space
    :written => :written(try parse_snippets(@snippets))
  }
}

fn Draft.chosen_depth(self) -> Depth? {
  match @depth {
    :any_depth => :any_depth
    :flush => :flush
    :indented => :indented
    :at_least => :at_least(try Columns.of(try @columns.trim().to_int()))
    :same => :same
    :deeper => :deeper
    :shallower => :shallower
  }
}

table target_choice(target: Target) -> TargetChoice {
  :written(_)   => :written
  :capitals     => :capitals
  :indentation  => :indentation
  :spaces       => :spaces
  :long_strings => :long_strings
}

table effect_choice(effect: Effect) -> EffectChoice {
  :rename(_) => :rename
  :shorten   => :shorten
  :silence   => :silence
  :in_full   => :in_full
}

table depth_choice(depth: Depth) -> DepthChoice {
  :any_depth   => :any_depth
  :flush       => :flush
  :indented    => :indented
  :at_least(_) => :at_least
  :same        => :same
  :deeper      => :deeper
  :shallower   => :shallower
}

fn neighbor_draft(neighbor: Neighbor) -> NeighborDraft {
  match neighbor {
    :anything => NeighborDraft { choice: :anything }
    :edge => NeighborDraft { choice: :edge }
    :name => NeighborDraft { choice: :name }
    :number => NeighborDraft { choice: :number }
    :symbol => NeighborDraft { choice: :symbol }
    :space => NeighborDraft { choice: :space }
    :no_space => NeighborDraft { choice: :no_space }
    :written(snippets) => NeighborDraft { choice: :written, snippets: snippets.join(" ") }
  }
}
