// Offers the cheapest ways to tell two lines apart.
import widgets/dialog
import ../rules/findings { Spelling }
import ../rules/repairs { Repair, suggest_repairs }
import ../rules/sentences { clause_sentence, word_count }
import ../workspace

pub view RepairDialog(first: Spelling, other: Spelling, on.close) {
  live offered = suggest_repairs(first, other, workspace.book, workspace.sample, workspace.outcome)

  fn apply(repair: Repair) {
    on.close()
    if repair.clause.is_on {
      workspace.save(repair.clause)
    } else {
      workspace.set_on(repair.clause.id, false)
    }

    Window.focus("alikes")
  }

  <dialog.Dialog
    class="repairs"
    aria-labelledby="repair-heading"
    aria-describedby="repair-note"
    on.close={on.close()}
  >
    <div class="stack">
      <h2 id="repair-heading">"Tell lines {first.lines[0] + 1} and {other.lines[0] + 1} apart"</h2>
      <p id="repair-note" class="muted">
        if @offered.is_empty() {
          "No simple change was found. Try a clause that renames something in one of the lines."
        } else {
          "Each was tried on all of this code, and makes no other lines sound alike. The cheapest is first."
        }
      </p>
      for at, repair in @offered key at {
        <button class="plain repair" on.click={apply(repair)}>
          <span>"{describe(repair)} "</span>
          <span class="cost">{cost_phrase(repair.cost)}</span>
        </button>
      }
      <div class="row"><button class="end" on.click={on.close()}>"Leave as it is"</button></div>
    </div>
  </dialog.Dialog>
}

fn describe(repair: Repair) -> Text {
  match workspace.book.position(repair.clause.id) {
    some(at) => "Turn off clause {at + 1}: {clause_sentence(repair.clause)}"
    none => "Add a clause: {clause_sentence(repair.clause)}"
  }
}

fn cost_phrase(cost: Int) -> Text {
  "{if cost < 0 { "Saves" } else { "Costs" }} {word_count(cost.abs())}"
}
