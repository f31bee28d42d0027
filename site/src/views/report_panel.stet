// The report, in a field where the arrow keys can move through it.
import browser
import icons { Icon }
import widgets/toasts
import ../rules/report { write_report }
import ../search
import ../workspace

pub view ReportPanel() {
  live text =
    write_report(workspace.outcome, workspace.book.clauses, workspace.sample, search.groups)

  action copy_report() {
    skip if running

    if await Clipboard.write(@text) {
      toasts.show("The report was copied.")
    } else {
      toasts.show("This browser wouldn't copy it.", kind: :error)
    }
  }

  <div class="stack">
    <Field text={@text}/>
    <div class="row">
      <button on.click={copy_report()}><Icon name={icons.clipboard}/>"Copy report"</button>
      <button on.click={Files.download(File([@text], "spoken-code-report.txt"))}>
        <Icon name={icons.download}/>"Download report"
      </button>
    </div>
  </div>
}

view Field(text: Str) {
  var shown: Text = text
  var mounted: HTMLTextAreaElement? = none

  // A new report is read from its top. But the slips arrive while she's reading, and mustn't move
  // her.
  task follow_text {
    restart on text

    field = @mounted else return
    (caret, scroll) = if search.groups is none {
      (0, 0.0)
    } else {
      (same_place(field.selection_start, @shown, text), field.scroll_top)
    }

    @shown = text
    await next_draw()
    put_caret(field, caret, scroll)
  }

  <textarea
    id="report"
    aria-label="Report as plain text"
    readonly
    value={@shown}
    on.mount={
      @mounted = element
      put_caret(element, 0, 0.0)
    }
  ></textarea>
}

// Follows a caret through a change to one stretch of a text.
fn same_place(caret: Int, before: Str, after: Str) -> Int {
  changed_from = before.common_prefix(after).utf16_size()
  changed_to = before.utf16_size() - before.common_suffix(after).utf16_size()
  if caret <= changed_from or caret < changed_to { return min(caret, changed_from) }
  caret + after.utf16_size() - before.utf16_size()
}

// The caret would otherwise be at the end, and a screen reader reads on from there.
fn put_caret(field: HTMLTextAreaElement, caret: Int, scroll: F64) {
  field.set_selection_range(caret, caret)
  field.scroll_top = scroll
}
