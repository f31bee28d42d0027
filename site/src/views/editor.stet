// The dialog in which a clause is made or changed.
import widgets/dialog
import ../pasted
import ../rules/clauses { Clause, Quoting }
import ../rules/draft as drafts {
  DepthChoice, Draft, EffectChoice, NeighborChoice, NeighborDraft, Problem, TargetChoice,
}
import ../rules/forecast as forecasts { Forecast, foresee, foresee_slips }
import ../rules/sentences { clause_sentence }
import ../search
import ../workspace

// The forecast waits for a lull in typing, so that a screen reader doesn't talk over each key.
const typing_lull = 500ms

var opened: Draft? = none

pub fn open(take draft: Draft) { @opened = draft }

pub view Editor() {
  if @opened is some(initial) { <Form initial={initial}/> }
}

view Form(initial: Draft) {
  var draft = initial
  var original: Clause? = workspace.book.clauses.first_where(clause => clause.id == initial.id)
  var was_submitted = false
  live problem = if @was_submitted { problem_with(@draft) } else { none }
  live position = workspace.book.position_if_unchanged(@original)

  fn save() {
    @was_submitted = true
    clause = @draft.clause() catch found { return Window.focus("field-{found.name}") }
    workspace.save(workspace.book.reconciled(clause, @original))
    @opened = none
  }

  action leave() {
    skip if running

    if @draft == initial
        or await dialog.confirm(
          "Discard your changes?",
          accept: "Discard",
          decline: "Keep editing",
        ) {
      @opened = none
    }
  }

  <dialog.Dialog class="editor" aria-labelledby="editor-heading" on.close={leave()}>
    <form on.submit={save()}>
      <h2 id="editor-heading">
        if @position is some(at) { "Edit clause {at + 1}" } else { "New clause" }
      </h2>
      <Subject draft={edit @draft} problem={@problem}/>
      <Conditions draft={edit @draft} problem={@problem}/>
      <Preview draft={@draft} original={@original} key={initial.id}/>
      <footer>
        <button class="primary">"Save clause"</button>
        <button type="button" on.click={@opened = none}>"Cancel"</button>
      </footer>
    </form>
  </dialog.Dialog>
}

fn problem_with(draft: Draft) -> Problem? {
  _ = draft.clause() catch problem { return problem }
  none
}

view Subject(edit draft: Draft, problem: Problem?) {
  <div class="pair">
    <label>
      "Applies to"
      <select
        aria-describedby={if @draft.target == :long_strings { "target-hint" } else { none }}
        value={edit @draft.target}
      >
        for choice in TargetChoice.all { <option value={choice.name}>{choice.label}</option> }
      </select>
    </label>
    if @draft.target == :long_strings {
      <p id="target-hint" class="hint">
        "A string is long if it has more than three words or numbers inside quotes on one line. "
        "The clause applies to those after the third, and not to symbols. "
        "It never applies between backticks that open on one line and close on another. "
        "For every other clause, that text is still inside quotes. "
        "Quotes are guessed at, and a wrong guess at other quotes can skip ordinary words."
      </p>
    }
    if @draft.target == :written {
      <Field
        label="Which symbols or names"
        hint="Put a space between several."
        about={:snippets}
        problem={problem}
        text={edit @draft.snippets}
      />
    }
  </div>
  <div class="pair">
    <div class="field">
      <label>
        "What to do"
        <select aria-describedby="effect-hint" value={edit @draft.effect}>
          for choice in EffectChoice.all { <option value={choice.name}>{choice.label}</option> }
        </select>
      </label>
      <p id="effect-hint" class="hint">{@draft.effect.hint}</p>
    </div>
    if @draft.effect == :rename {
      <Field label="Words to say" about={:words} problem={problem} text={edit @draft.words}/>
    }
  </div>
}

view Conditions(edit draft: Draft, problem: Problem?) {
  <fieldset class="pair">
    <legend>"Only where"</legend>
    <Beside side="before" about={:previous} problem={problem} neighbor={edit @draft.previous}/>
    <Beside side="after" about={:next} problem={problem} neighbor={edit @draft.next}/>
    <div class="field">
      <label>
        "The line's indentation is"
        <select value={edit @draft.depth}>
          for choice in DepthChoice.all { <option value={choice.name}>{choice.label}</option> }
        </select>
      </label>
      if @draft.depth == :at_least {
        <Field
          label="Columns"
          hint="A tab is four."
          about={:columns}
          problem={problem}
          text={edit @draft.columns}
        />
      }
    </div>
    <label>
      "Quotes"
      <select value={edit @draft.quoting}>
        <option value={Quoting.anywhere.name}>"Inside or outside"</option>
        <option value={Quoting.inside.name}>"Inside quotes"</option>
        <option value={Quoting.outside.name}>"Outside quotes"</option>
      </select>
    </label>
  </fieldset>
}

view Beside(side: Str, about: Problem, problem: Problem?, edit neighbor: NeighborDraft) {
  <div class="field">
    <label>
      "What comes {side} is"
      <select value={edit @neighbor.choice}>
        for choice in NeighborChoice.all { <option value={choice.name}>{choice.label}</option> }
      </select>
    </label>
    if @neighbor.choice == :written {
      <Field
        label="Symbols or names {side}"
        about={about}
        problem={problem}
        text={edit @neighbor.snippets}
      />
    }
  </div>
}

// A text field, which shows the form's problem if that's the one that it's `about`.
view Field(label: Str, about: Problem, problem: Problem?, edit text: Text, hint: Str = "") {
  live is_wrong = problem == about

  <div class="field">
    <label>
      {label}
      <input
        id="field-{about.name}"
        autocomplete="off"
        autocapitalize="off"
        spellcheck="false"
        aria-invalid={@is_wrong}
        aria-describedby="note-{about.name}"
        value={edit @text}
      />
    </label>
    if @is_wrong {
      <p id="note-{about.name}" class="danger" role="alert">{about.message}</p>
    } else {
      <p id="note-{about.name}" class="hint">{hint}</p>
    }
  </div>
}

view Preview(draft: Draft, original: Clause?) {
  // Only her typing is waited for. The forecast follows all else that it reads, such as the
  // clauses.
  var settled = draft
  live forecast = forecast_for(@settled, original)

  task follow_draft {
    restart on draft

    await sleep(typing_lull)
    @settled = draft
  }

  <div class="preview" role="status" aria-label="What it would do" tabindex="0">
    <Sentences forecast={@forecast}/>
    <SlipPreview draft={draft} original={original}/>
  </div>
}

// It's a status of its own, so that the rest of the preview isn't read out again when this arrives.
view SlipPreview(draft: Draft, original: Clause?) {
  var forecast = Forecast {}

  task follow_draft {
    restart on draft, workspace.book

    @forecast = Forecast {}
    clause = workspace.book.reconciled(draft.clause() catch _ { return }, original)
    await sleep(typing_lull)
    @forecast = Forecast { notes: ["Looking for slips that it would hide…"] }
    await until search.groups is not none
    (book, code, now) = (workspace.book, pasted.code, search.groups else panic("no slips yet"))
    @forecast = await search.in_background(() => foresee_slips(clause, book, code, now))
  }

  <div id="slip-preview" role="status"><Sentences forecast={@forecast}/></div>
}

view Sentences(forecast: Forecast) {
  for at, warning in forecast.warnings key at { <p class="caution">{warning}</p> }
  for at, note in forecast.notes key at { <p>{note}</p> }
}

fn forecast_for(draft: Draft, original: Clause?) -> Forecast {
  clause = draft.clause() catch _ {
    return Forecast {
      notes: ["Once the clause is filled in, this says what it would do."],
      warnings: [],
    }
  }

  saved = workspace.book.reconciled(clause, original)
  found = foresee(saved, workspace.book, workspace.sample, workspace.outcome)
  Forecast { ..found, notes: [clause_sentence(clause)] + found.notes }
}
