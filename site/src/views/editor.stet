// The dialog in which a clause is made or changed.
import widgets/dialog
import ../rules/clauses { Clause, Quoting }
import ../rules/draft as drafts {
  DepthChoice, Draft, EffectChoice, NeighborChoice, NeighborDraft, Problem, TargetChoice,
}
import ../workspace
import ./preview { Preview }

var opened: Draft? = none

pub fn open(take draft: Draft) { @opened = draft }

pub view Editor() {
  if @opened is some(initial) { <Form initial={initial}/> }
}

view Form(initial: Draft) {
  var draft = initial
  var original: Clause? = workspace.book.clauses.first_where(clause => clause.id == initial.id)
  var was_submitted = false
  live problem = if @was_submitted { problem_with(@draft) } else { none }
  live position = workspace.book.position_if_unchanged(@original)

  fn save() {
    @was_submitted = true
    clause = @draft.clause_to_save(workspace.book, @original) catch found {
      return Window.focus("field-{found.name}")
    }

    workspace.save(clause)
    @opened = none
  }

  action leave() {
    skip if running

    if @draft == initial
        or await dialog.confirm(
          "Discard your changes?",
          accept: "Discard",
          decline: "Keep editing",
        ) {
      @opened = none
    }
  }

  <dialog.Dialog class="editor" aria-labelledby="editor-heading" on.close={leave()}>
    <form on.submit={save()}>
      <h2 id="editor-heading">
        if @position is some(at) { "Edit clause {at + 1}" } else { "New clause" }
      </h2>
      <Subject draft={edit @draft} problem={@problem}/>
      <Conditions draft={edit @draft} problem={@problem}/>
      <Preview draft={@draft} original={@original} key={initial.id}/>
      <footer>
        <button class="primary">"Save clause"</button>
        <button type="button" on.click={@opened = none}>"Cancel"</button>
      </footer>
    </form>
  </dialog.Dialog>
}

fn problem_with(draft: Draft) -> Problem? {
  _ = draft.clause() catch problem { return problem }
  none
}

view Subject(edit draft: Draft, problem: Problem?) {
  <div class="pair">
    <label>
      "Applies to"
      <select
        aria-describedby={if @draft.target == :long_strings { "target-hint" } else { none }}
        value={edit @draft.target}
      >
        for choice in TargetChoice.all { <option value={choice.name}>{choice.label}</option> }
      </select>
    </label>
    if @draft.target == :long_strings {
      <p id="target-hint" class="hint">
        "A string is long if it has more than three words or numbers inside quotes on one line. "
        "The clause applies to those after the third, and not to symbols. "
        "It never applies between backticks that open on one line and close on another. "
        "For every other clause, that text is still inside quotes. "
        "Quotes are guessed at, and a wrong guess at other quotes can skip ordinary words."
      </p>
    }
    if @draft.target == :written {
      <Field
        label="Which symbols or names"
        hint="Put a space between several."
        about={:snippets}
        problem={problem}
        text={edit @draft.snippets}
      />
    }
  </div>
  <div class="pair">
    <div class="field">
      <label>
        "What to do"
        <select aria-describedby="effect-hint" value={edit @draft.effect}>
          for choice in EffectChoice.all { <option value={choice.name}>{choice.label}</option> }
        </select>
      </label>
      <p id="effect-hint" class="hint">{@draft.effect.hint}</p>
    </div>
    if @draft.effect == :rename {
      <Field label="Words to say" about={:words} problem={problem} text={edit @draft.words}/>
    }
  </div>
}

view Conditions(edit draft: Draft, problem: Problem?) {
  <fieldset class="pair">
    <legend>"Only where"</legend>
    <Beside side="before" about={:previous} problem={problem} neighbor={edit @draft.previous}/>
    <Beside side="after" about={:next} problem={problem} neighbor={edit @draft.next}/>
    <div class="field">
      <label>
        "The line's indentation is"
        <select value={edit @draft.depth}>
          for choice in DepthChoice.all { <option value={choice.name}>{choice.label}</option> }
        </select>
      </label>
      if @draft.depth == :at_least {
        <Field
          label="Columns"
          hint="A tab is four."
          about={:columns}
          problem={problem}
          text={edit @draft.columns}
        />
      }
    </div>
    <label>
      "Quotes"
      <select value={edit @draft.quoting}>
        <option value={Quoting.anywhere.name}>"Inside or outside"</option>
        <option value={Quoting.inside.name}>"Inside quotes"</option>
        <option value={Quoting.outside.name}>"Outside quotes"</option>
      </select>
    </label>
  </fieldset>
}

view Beside(side: Str, about: Problem, problem: Problem?, edit neighbor: NeighborDraft) {
  <div class="field">
    <label>
      "What comes {side} is"
      <select value={edit @neighbor.choice}>
        for choice in NeighborChoice.all { <option value={choice.name}>{choice.label}</option> }
      </select>
    </label>
    if @neighbor.choice == :written {
      <Field
        label="Symbols or names {side}"
        about={about}
        problem={problem}
        text={edit @neighbor.snippets}
      />
    }
  </div>
}

// A text field, which shows the form's problem if that's the one that it's `about`.
view Field(label: Str, about: Problem, problem: Problem?, edit text: Text, hint: Str = "") {
  live is_wrong = problem == about

  <div class="field">
    <label>
      {label}
      <input
        id="field-{about.name}"
        autocomplete="off"
        autocapitalize="off"
        spellcheck="false"
        aria-invalid={@is_wrong}
        aria-describedby="note-{about.name}"
        value={edit @text}
      />
    </label>
    if @is_wrong {
      <p id="note-{about.name}" class="danger" role="alert">{about.message}</p>
    } else {
      <p id="note-{about.name}" class="hint">{hint}</p>
    }
  </div>
}
