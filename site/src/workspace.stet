// The person's clauses, and what they make of her code.
import storage
import ./rules/examples { starter_clauses }
import ./rules/lines { split_lines }
import ./rules/review { Review }
import ./views/code_panel

live saved = storage.slot("clauses", starter_clauses())

pub live book = @saved.value
pub live sample = split_lines(code_panel.code)
pub live outcome = Review(@sample, @book.clauses)
