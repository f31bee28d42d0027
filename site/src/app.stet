import widgets/dialog
import widgets/toasts
import ./commands { CommandButtons }
import ./views/book_buttons
import ./views/clause_list { ClauseList }
import ./views/code_panel { CodePanel }
import ./views/editor { Editor }
import ./views/results { Results }
import ./views/totals { Totals }
import ./voice { BrowserVoice, Voice }
import ./workspace

with Voice = BrowserVoice {}

// No control replaces all the clauses unless she has said yes, or none of her own would go.
claim never uses workspace.replace_all except [book_buttons.replace_with]

claim before workspace.replace_all(book, _) {
  dialog.confirm returned true
    or any workspace.lost_to(other) returned lost { other == book and lost.is_empty() }
}

view Page() {
  <div class="page" on.keydown={commands.press(event)}>
    <header class="masthead row">
      <span class="logo" aria-hidden="true">"\{;}"</span>
      <hgroup>
        <h1>"Spoken Code Rule Editor"</h1>
        <p>"Have your screen reader say less, and find out what that would hide."</p>
      </hgroup>
      <CommandButtons/>
    </header>
    <main>
      <div class="side"><CodePanel/><ClauseList/></div>
      <div class="side">
        <Totals/>
        <Results/>
      </div>
    </main>
    <Editor/>
    <dialog.ConfirmDialog/>
    <toasts.ToastList/>
  </div>
}
