// The person's clauses, and what they make of her code.
import storage
import extra/undo as versions
import widgets/toasts
import ./pasted
import ./rules/clauses { Clause }
import ./rules/examples { starter_clauses }
import ./rules/lines { split_lines }
import ./rules/review { Review }
import ./rules/rulebook { Rulebook }
import ./rules/sentences { summary }

// `made_by` is the change that led to this version, so that Undo can say what it takes back.
data Version { book: Rulebook, made_by: Text }

var history = versions.History<Version>.new()
var last_change = ""

// Without clearing the history, Undo would erase what another tab has done.
live saved = storage.slot("clauses", starter_clauses(), on.outside_change: @history.clear())

pub live book = @saved.value
pub live is_unreadable = @saved.is_unreadable
pub live sample = split_lines(pasted.code)
pub live outcome = Review(@sample, @book.clauses)
pub live can_undo = @history.can_undo()
pub live can_redo = @history.can_redo()

pub fn save(clause: Clause) {
  news = match @book.position(clause.id) {
    some(at) => "Clause {at + 1} saved"
    none => "Clause {@book.clauses.size + 1} added"
  }

  change(news, it => it.put(clause))
}

pub fn set_on(id: Int, is_on: Bool) {
  at = @book.position(id) else return
  clause = Clause { ..@book.clauses[at], is_on }
  change("Clause {at + 1} turned {if is_on { "on" } else { "off" }}", it => it.put(clause))
}

pub fn delete(id: Int) {
  at = @book.position(id) else return
  change("Clause {at + 1} deleted", it => it.remove(id))
}

pub fn move(id: Int, to: Size) {
  at = @book.position(id) else return
  change("Clause {at + 1} moved to number {to + 1}", it => it.move(id, to))
}

// Returns the clauses of her own that would go if this book replaced hers.
pub fn lost_to(other: Rulebook) -> List<Clause> {
  available = other.clauses + starter_clauses().clauses
  @book.clauses.filter(hers => not available.any(it => it.says_the_same_as(hers)))
}

pub fn replace_all(with_book: Rulebook, news: Str) { change(news, it => it = with_book) }

pub fn undo() {
  var version = Version { book: @book, made_by: @last_change }
  if not @history.undo(edit version) { return toasts.show("There's nothing to undo.") }
  go_to(version, "Undone: {@last_change}")
}

pub fn redo() {
  var version = Version { book: @book, made_by: @last_change }
  if not @history.redo(edit version) { return toasts.show("There's nothing to redo.") }
  go_to(version, "Redone: {version.made_by}")
}

fn change(news: Str, make_change: fn(edit Rulebook)) {
  var changed = copy @book
  make_change(edit changed)
  if changed == @book { return toasts.show("Nothing changed.") }
  @history.record(Version { book: @book, made_by: @last_change })
  go_to(Version { book: changed, made_by: news }, news)
}

// Every change is announced with the new totals, so she doesn't have to go and look for them.
fn go_to(version: Version, news: Str) {
  @saved.set(version.book)
  @last_change = version.made_by
  toasts.show("{news}. {summary(@outcome)}")
}
