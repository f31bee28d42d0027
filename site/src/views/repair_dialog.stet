// Offers the cheapest ways to tell two lines apart, or a line from its slip.
import widgets/dialog
import ../pasted
import ../rules/findings { Spelling }
import ../rules/lines { split_lines }
import ../rules/repairs { Change, Repair, suggest_repairs }
import ../rules/sentences { clause_sentence, kind_name, word_count }
import ../rules/slip_repairs { SlipRepair, repairs_for }
import ../rules/slips { Slip }
import ../search
import ../workspace

pub view RepairDialog(first: Spelling, other: Spelling, on.close) {
  live offered = suggest_repairs(first, other, workspace.book, workspace.sample, workspace.outcome)

  <Frame
    heading="Tell lines {first.lines[0] + 1} and {other.lines[0] + 1} apart"
    note={note_for(@offered.size)}
    on.close={on.close()}
  >
    for at, repair in @offered key at {
      <Choice
        repair={repair}
        on.click={
          on.close()
          apply(repair.change)
          Window.focus("alikes")
        }
      />
    }
  </Frame>
}

// It's only drawn while the slips are current, so the code and the clauses don't change under it.
pub view SlipRepairDialog(slip: Slip, on.close) {
  var offered: List<SlipRepair>? = none

  task find_repairs {
    (code, book, wanted) = (pasted.code, workspace.book, slip)
    @offered = await search.in_background(() => repairs_for(wanted, split_lines(code), book))
  }

  <Frame
    heading="Make it heard: {kind_name(slip.kind)}, on line {slip.line + 1}"
    note={if @offered is some(offered) { note_for(offered.size) } else { "Trying some changes…" }}
    on.close={on.close()}
  >
    for at, offer in (@offered else []) key at {
      <Choice
        repair={offer.repair}
        result={hidden_phrase(offer.still_hidden)}
        autofocus={at == 0}
        on.click={
          on.close()
          apply(offer.repair.change)
          Window.focus("slips")
        }
      />
    }
  </Frame>
}

view Frame(heading: Str, note: Str, children: view(), on.close) {
  <dialog.Dialog
    class="repairs"
    aria-labelledby="repair-heading"
    aria-describedby="repair-note"
    on.close={on.close()}
  >
    <div class="stack">
      <h2 id="repair-heading">{heading}</h2>
      <p id="repair-note" class="muted" aria-live="polite">{note}</p>
      children()
      <div class="row"><button class="end" on.click={on.close()}>"Leave as it is"</button></div>
    </div>
  </dialog.Dialog>
}

view Choice(repair: Repair, result: Str = "", ...button) {
  <button class="plain repair" ...>
    <span>
      "{describe(repair.change)} "
      if not result.is_empty() { <span class="hint">"{result} "</span> }
    </span>
    <span class="cost">{cost_phrase(repair.cost)}</span>
  </button>
}

fn apply(change: Change) {
  match change {
    :add(exception) => workspace.save(exception)
    :turn_off(_, clause) => workspace.set_on(clause.id, false)
  }
}

fn note_for(count: Int) -> Str {
  if count == 0 {
    "No simple change was found. Try a clause that renames something in one of the lines."
  } else {
    "Each was tried on all of this code, and makes no other lines sound alike. The cheapest is first."
  }
}

fn describe(change: Change) -> Text {
  match change {
    :add(exception) => "Add a clause: {clause_sentence(exception)}"
    :turn_off(at, clause) => "Turn off clause {at + 1}: {clause_sentence(clause)}"
  }
}

fn cost_phrase(cost: Int) -> Text {
  "{if cost < 0 { "Saves" } else { "Costs" }} {word_count(cost.abs())}"
}

fn hidden_phrase(count: Int) -> Text {
  "Leaves {if count == 0 { "no slips" } else { count.with_noun("slip", "slips") }} of this kind hidden."
}
