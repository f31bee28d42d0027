// The lines that differ in writing but sound the same, with the clauses that are responsible.
import extra/data_table/pagination
import ../rules/clashes { Clash }
import ../rules/findings { Spelling, explain }
import ../rules/paging { count_pages, on_page }
import ../rules/sentences { difference_sentence, lines_phrase, wording }
import ../workspace
import ./causes { Causes }
import ./gloss { Marked }
import ./repair_dialog { RepairDialog }
import ./results

pub view Alikes() {
  var chosen_page = 1
  live clashes = workspace.outcome.clashes
  live page_count = count_pages(@clashes)
  live page = min(@chosen_page, @page_count)

  fn turn_to(page: Int) {
    @chosen_page = page
    Window.focus("alikes")
  }

  // This gets the focus when a finding is mended and its buttons go.
  <div id="alikes" class="stack" role="group" aria-label="Lines that sound alike" tabindex="-1">
    if @clashes.is_empty() {
      <p class="empty">
        "No two different lines of this code sound alike. The more code you paste, the more this can catch."
      </p>
      <div class="entry">
        <p>"Your clauses could still hide a typing mistake. The Slips tab lists those."</p>
        <button class="small" on.click={results.go_to(:slips)}>"Go to the slips"</button>
      </div>
    }
    for clash in on_page(@clashes, @page) key clash.first_lines()[0] {
      <Card clash={clash}/>
    }
    if @page_count > 1 {
      <pagination.Pagination
        label="Pages of sound-alikes"
        page={@page}
        page_count={@page_count}
        on.change={turn_to(value)}
      />
    }
  </div>
}

view Card(clash: Clash) {
  finding = explain(clash, workspace.outcome.readings)
  first = finding.spellings[0]

  <article class="finding">
    <div class="top">
      <h3>"{lines_phrase(clash.first_lines())} sound alike"</h3>
      <p class="heard">{wording(first.reading.words())}</p>
    </div>
    <div class="body">
      <div class="spellings">
        for spelling in finding.spellings key spelling.lines[0] { <Written spelling={spelling}/> }
      </div>
      for other in finding.spellings[1..] key other.lines[0] {
        <Contrast first={first} other={other}/>
      }
      <Causes positions={finding.clauses}/>
    </div>
  </article>
}

view Written(spelling: Spelling) {
  <p class="written">
    <span class="hint">"Line {spelling.lines[0] + 1} "</span>
    <Marked reading={spelling.reading} marked={spelling.marked}/>
  </p>

  // A blank line may have hundreds of repeats, which nobody should have to listen to.
  repeats = spelling.lines[1..]

  if not repeats.is_empty() {
    <details class="hint">
      <summary>"Repeated on {repeats.size.with_noun("more line", "more lines")}"</summary>
      <p>{lines_phrase(repeats)}</p>
    </details>
  }
}

view Contrast(first: Spelling, other: Spelling) {
  var is_repairing = false

  <div class="entry">
    <p class="difference">{difference_sentence(first, other)}</p>
    <button class="small primary" on.click={@is_repairing = true}>
      "Tell lines {first.lines[0] + 1} and {other.lines[0] + 1} apart"
    </button>
    if @is_repairing {
      <RepairDialog first={first} other={other} on.close={@is_repairing = false}/>
    }
  </div>
}
