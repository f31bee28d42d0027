// Looks for the hidden slips in the background, so that typing doesn't wait for them.
import worker
import ./pasted
import ./rules/clauses { Clause }
import ./rules/hidden { Answer, Group, Search }
import ./workspace

const lull_before_search = 400ms

var last: Answer? = none

// This is none from the moment that the code or the clauses change, until the new answer comes.
pub live groups: List<Group>? = @last?.groups_for(pasted.code, workspace.book.clauses)

task look {
  restart on pasted.code, workspace.book

  // Long code is slow to draw, and that time isn't a lull.
  await next_draw()
  await sleep(lull_before_search)
  (code, clauses) = (pasted.code, workspace.book.clauses)
  @last = await search_in_worker(code, clauses) else Answer(code, clauses)
}

// Gives none if the worker's script can't be loaded.
fn search_in_worker(take code: Text, take clauses: List<Clause>) -> Answer? {
  var kept = try await worker.keep(() => Search(code, clauses))
  loop {
    if await kept.run((edit search) => search.step()) is some(answer) { return answer }
  }
}

// If the worker's script can't be loaded, the page does the work itself.
pub fn in_background<R: Owned + Copy>(work: pure fn() -> R uses nothing) -> R {
  await worker.run(work) else work()
}
