// The clauses that are responsible for a set of sound-alikes, or for a kind of slip.
import ../rules/draft { Draft }
import ../rules/sentences { clause_sentence, no_clause_sentence }
import ../workspace
import ./editor

pub view Causes(positions: [Int]) {
  <div class="causes">
    if positions.is_empty() {
      <p class="cause">{no_clause_sentence}</p>
    } else {
      <h4>"Clauses responsible"</h4>
    }
    for at in positions {
      clause = workspace.book.clauses[at]
      <div class="entry">
        <p class="cause">"{at + 1}. {clause_sentence(clause)}"</p>
        <button
          class="small"
          aria-label="Edit responsible clause {at + 1}"
          on.click={editor.open(Draft.from(clause))}
        >
          "Edit"
        </button>
        <button
          class="small"
          aria-label="Turn off clause {at + 1}"
          on.click={workspace.set_on(clause.id, false)}
        >
          "Turn off"
        </button>
      </div>
    }
  </div>
}
