// The clauses in their order, each with what it saves.
import icons { Icon }
import extra/sortable { Sortable }
import ../rules/clauses { Clause, Target }
import ../rules/draft { Draft }
import ../rules/review { Usage }
import ../rules/sentences { clause_note, clause_sentence }
import ../workspace
import ./book_buttons { BookButtons }
import ./editor

pub view ClauseList() {
  live usage = workspace.outcome.usage()

  // This gets the focus if Undo or another tab takes away the clause that has it.
  <section class="stack" aria-labelledby="clauses-heading" tabindex="-1">
    <div class="row">
      <h2 id="clauses-heading" tabindex="-1">"Clauses"</h2>
      // These are never `disabled`, which would drop the focus at the last step.
      <button
        class="ghost small end"
        aria-disabled={not workspace.can_undo}
        on.click={workspace.undo()}
      >
        "Undo"
      </button>
      <button
        class="ghost small"
        aria-disabled={not workspace.can_redo}
        on.click={workspace.redo()}
      >
        "Redo"
      </button>
      <button class="primary small" on.click={editor.open(Draft {})}>
        <Icon name={icons.plus}/>"New clause"
      </button>
    </div>
    if workspace.is_unreadable {
      <p class="alert warning" role="alert">
        "Your saved clauses couldn't be read, so these are the starter ones."
      </p>
    }
    if workspace.book.clauses.is_empty() {
      <p class="empty">"There are no clauses, so everything is spoken in full."</p>
    } else {
      <Sortable
        items={workspace.book.clauses}
        id={clause => clause.id}
        name={clause => clause_sentence(clause)}
        label="Clauses in order"
        by_handle_only
        on.move={workspace.move(value.id, value.to.index)}
      >
        view row(clause) {
          at = workspace.book.position(clause.id) else return
          <Row clause={clause} number={at + 1} usage={@usage.get(at) else Usage {}}/>
        }
      </Sortable>
      <p class="hint">
        "A line is read from the left. Where two clauses match, the one that covers more wins, and then the later one."
      </p>
    }
    <BookButtons/>
  </section>
}

view Row(clause: Clause, number: Int, usage: Usage) {
  <div class="clause" class.is-off={not clause.is_on}>
    <code class="target" aria-hidden="true">{badge(clause.target)}</code>
    <div id="clause-{clause.id}" class="about">
      <p class="sentence">"{number}. {clause_sentence(clause)}"</p>
      <p class="usage hint">{clause_note(clause, usage)}</p>
    </div>
    <input
      id="use-{clause.id}"
      type="checkbox"
      role="switch"
      aria-label="Use clause {number}"
      aria-describedby="clause-{clause.id}"
      checked={clause.is_on}
      on.change={workspace.set_on(clause.id, checked)}
    />
    <button
      class="ghost icon small"
      aria-label="Edit clause {number}"
      on.click={editor.open(Draft.from(clause))}
    >
      <Icon name={icons.pencil}/>
    </button>
    <button
      class="ghost icon small"
      aria-label="Delete clause {number}"
      on.click={delete(clause.id)}
    >
      <Icon name={icons.trash_2}/>
    </button>
  </div>
}

// The focus goes to the clause that takes this one's place.
fn delete(id: Int) {
  at = workspace.book.position(id) else return
  workspace.delete(id)
  match workspace.book.clauses.get(min(at, workspace.book.clauses.size - 1)) {
    some(next) => Window.focus("use-{next.id}")
    none => Window.focus("clauses-heading")
  }
}

fn badge(target: Target) -> Text {
  match target {
    :written(snippets) => snippets.join(" ")
    :capitals => "⇧"
    :spaces => "·"
    :indentation => "⇥"
    :long_strings => "“…”"
  }
}
