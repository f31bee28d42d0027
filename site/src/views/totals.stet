// The count of words saved, and whether anything is hidden.
import ../pasted
import ../rules/sentences { clash_count, saved_phrase, summary, word_count }
import ../workspace

pub view Totals() {
  live saved = workspace.outcome.saved()
  live percent = workspace.outcome.percent_saved()
  live clashes = workspace.outcome.clashes.size

  <section class="totals" aria-labelledby="totals-heading">
    <h2 id="totals-heading" class="sr-only">"Totals"</h2>
    <p class="saved">{saved_phrase(workspace.outcome)}</p>
    <p class="verdict" class.is-alike={@clashes > 0}>{clash_count(@clashes)}</p>
    <div class="bar" aria-hidden="true"><div style.width="{max(@percent, 0)}%"></div></div>
    <p class="counts">
      "{word_count(workspace.outcome.full_count)} in full, "
      "and {workspace.outcome.spoken_count.with_commas()} with your clauses."
      if @percent != 0 {
        " That's {@percent.abs()}% {if @saved < 0 { "more" } else { "less" }} to listen to."
      }
    </p>
    <Announcer/>
  </section>
}

// Tells a screen reader the totals once the code has stopped changing. The text is then removed, so
// that she never comes across an old one.
view Announcer() {
  var news = ""

  task announce {
    restart on pasted.code

    @news = ""
    await sleep(1s)
    @news = summary(workspace.outcome)
    await sleep(5s)
    @news = ""
  }

  <div id="announcer" class="sr-only" role="status">{@news}</div>
}
