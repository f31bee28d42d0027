// The report, in a field where the arrow keys can move through it.
import browser
import icons { Icon }
import widgets/toasts
import ../rules/report { write_report }
import ../workspace

pub view ReportPanel() {
  live text = write_report(workspace.outcome, workspace.book.clauses)

  action copy_report() {
    skip if running

    if await Clipboard.write(@text) {
      toasts.show("The report was copied.")
    } else {
      toasts.show("This browser wouldn't copy it.", kind: :error)
    }
  }

  <div class="stack">
    <textarea
      id="report"
      aria-label="Report as plain text"
      readonly
      value={@text}
      key={@text}
      on.mount={rewind(element)}
    ></textarea>
    <div class="row">
      <button on.click={copy_report()}><Icon name={icons.clipboard}/>"Copy report"</button>
      <button on.click={Files.download(File([@text], "spoken-code-report.txt"))}>
        <Icon name={icons.download}/>"Download report"
      </button>
    </div>
  </div>
}

// The caret would otherwise be at the end, and a screen reader reads on from there.
fn rewind(field: HTMLTextAreaElement) {
  field.set_selection_range(0, 0)
  field.scroll_top = 0
}
