// Says what the clause in the editor would do, before it's saved.
import ../pasted
import ../rules/clauses { Clause }
import ../rules/draft as drafts { Draft }
import ../rules/forecast as forecasts { Forecast, foresee, foresee_slips }
import ../rules/sentences { clause_sentence }
import ../search
import ../workspace

// The preview waits for a lull in typing, so that a screen reader doesn't talk over each key.
const lull_before_preview = 500ms

pub view Preview(draft: Draft, original: Clause?) {
  // The forecast waits only for the draft, and follows the clauses at once. The slips take longer,
  // so they go at any change, and are looked for after the lull.
  var settled = draft
  var slips = Forecast {}
  live to_save: Clause? = @settled.clause_to_save(workspace.book, original) catch _ { none }
  live forecast = forecast_for(@to_save)

  task catch_up {
    restart on draft, workspace.book

    @slips = Forecast {}
    await sleep(lull_before_preview)
    @settled = draft
    clause = @to_save else return
    @slips = Forecast { notes: ["Looking for slips that it would hide…"] }
    await until search.groups is not none
    (book, code, now) = (workspace.book, pasted.code, search.groups else panic("no slips yet"))
    @slips = await search.in_background(() => foresee_slips(clause, book, code, now))
  }

  <div class="preview" role="status" aria-label="What it would do" tabindex="0">
    <Sentences forecast={@forecast}/>
    // It's a status of its own, so that the rest isn't read out again when this arrives.
    <div id="slip-preview" role="status"><Sentences forecast={@slips}/></div>
  </div>
}

view Sentences(forecast: Forecast) {
  for at, warning in forecast.warnings key at { <p class="caution">{warning}</p> }
  for at, note in forecast.notes key at { <p>{note}</p> }
}

fn forecast_for(to_save: Clause?) -> Forecast {
  clause = to_save
    else return Forecast { notes: ["Once the clause is filled in, this says what it would do."] }
  found = foresee(clause, workspace.book, workspace.sample, workspace.outcome)
  Forecast { ..found, notes: [clause_sentence(clause)] + found.notes }
}
