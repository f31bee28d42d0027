// Looks for the hidden slips in the background, so that typing doesn't wait for them.
import worker
import ./rules/hidden { Answer, Group }
import ./views/code_panel
import ./workspace

const typing_lull = 200ms

var last: Answer? = none

// This is none from the moment that the code or the clauses change, until the new answer comes.
pub live groups: List<Group>? = @last?.groups_for(code_panel.code, workspace.book.clauses)

task look {
  restart on code_panel.code, workspace.book

  await sleep(typing_lull)
  (code, clauses) = (code_panel.code, workspace.book.clauses)
  @last = await in_background(() => Answer(code, clauses))
}

// If the worker's script can't be loaded, the page does the work itself.
pub fn in_background<R: Owned + Copy>(work: pure fn() -> R uses nothing) -> R {
  await worker.run(work) else work()
}
