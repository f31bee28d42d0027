// The typing mistakes that her clauses would hide, by kind.
import ../pasted
import ../rules/hidden { Group }
import ../rules/sentences { group_heading, kind_name, place_sentence, slip_count, wording }
import ../rules/slips { Slip, SlipKind }
import ../search
import ../workspace
import ./causes { Causes }
import ./gloss { Spliced }
import ./repair_dialog { SlipRepairDialog }

// The line and column that she has reached in each kind. If that slip is mended, she goes on from
// the next.
var places = Map<SlipKind, (Size, Size)>()

task start_over {
  restart on pasted.code

  @places.clear()
}

pub view SlipList() {
  var has_focus = false

  // This gets the focus when the clauses change, and the old slips go. The total is only announced
  // while she's here, so that it doesn't talk over her typing.
  <div
    id="slips"
    class="stack"
    role="group"
    aria-label="Hidden slips"
    aria-describedby="slips-total"
    tabindex="-1"
    on.focusin={@has_focus = true}
    on.focusout={@has_focus = false}
  >
    <p id="slips-total" aria-live={if @has_focus { "polite" } else { "off" }}>
      {slip_count(search.groups)}
    </p>
    <p class="muted">
      "A slip is one typing mistake in a line. It's hidden if the line would still sound the same."
    </p>
    if search.groups is some(groups) {
      for group in groups { <Card group={group}/> }
    }
  </div>
}

view Card(group: Group) {
  var is_repairing = false
  live name = kind_name(group.kind)
  live place = @places.get(group.kind) else (0, 0)
  live last = group.slips.size - 1
  live at = min(group.slips.partition_point(it => (it.line, it.column) < @place), @last)

  // She may type any number, or press on past either end.
  fn go_to(position: Int) {
    slip = group.slips[position.clamp(0, @last)]
    @places[group.kind] = (slip.line, slip.column)
  }

  <article class="finding">
    <div class="top"><h3>{group_heading(group)}</h3></div>
    <div class="body">
      <div class="slip" aria-live="polite" aria-atomic="true">
        <Details slip={group.slips[@at]}/>
      </div>
      <div class="entry">
        if @last > 0 {
          // These are never `disabled`, which would drop the focus at the last step.
          <button
            class="small"
            aria-label="Previous slip: {@name}"
            aria-disabled={@at == 0}
            on.click={go_to(@at - 1)}
          >
            "Previous slip"
          </button>
          <button
            class="small"
            aria-label="Next slip: {@name}"
            aria-disabled={@at == @last}
            on.click={go_to(@at + 1)}
          >
            "Next slip"
          </button>
          <input
            type="number"
            aria-label="Slip number: {@name}"
            min="1"
            max={@last + 1}
            value={@at + 1}
            on.change={go_to(value - 1)}
          />
          <span class="hint">"of {group.slips.size.with_commas()}"</span>
        }
        <button
          class="small primary end"
          aria-label="Make it heard: {@name}"
          on.click={@is_repairing = true}
        >
          "Make it heard"
        </button>
      </div>
      if @is_repairing {
        <SlipRepairDialog slip={group.slips[@at]} on.close={@is_repairing = false}/>
      }
      <Causes positions={group.clauses}/>
    </div>
  </article>
}

view Details(slip: Slip) {
  line = workspace.sample[slip.line]
  chars = line.written.char_list()
  (before, after) = (Text.from_chars(chars[..slip.start]), Text.from_chars(chars[slip.end..]))

  <p class="place">"Line {slip.line + 1}. {place_sentence(slip, line)}"</p>
  for (label, marked) in [
    ("Written", Text.from_chars(chars[slip.start..slip.end])),
    ("Slipped", slip.put),
  ]
      key label {
    <p class="written">
      <span class="hint">"{label} "</span>
      <Spliced before={before} marked={marked} after={after}/>
    </p>
  }
  <p class="written">
    <span class="hint">"Spoken "</span>
    <span class="words">{wording(workspace.outcome.readings[slip.line].words())}</span>
  </p>
}
