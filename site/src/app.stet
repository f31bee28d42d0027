import widgets/dialog
import widgets/toasts
import ./commands { CommandButtons }
import ./views/book_buttons
import ./views/clause_list { ClauseList }
import ./views/code_panel { CodePanel }
import ./views/editor { Editor }
import ./views/results { Results }
import ./views/totals { Totals }
import ./voice { BrowserVoice, Voice }
import ./workspace

with Voice = BrowserVoice {}

// No control replaces all the clauses without going through the function that asks her.
claim never uses workspace.replace_all except [book_buttons.replace_with]

view Page() {
  <div class="page" on.keydown={commands.press(event)}>
    <header class="masthead row">
      <span class="logo" aria-hidden="true">"\{;}"</span>
      <hgroup>
        <h1>"Spoken Code Rule Editor"</h1>
        <p>"Have your screen reader say less, and find out what that would hide."</p>
      </hgroup>
      <CommandButtons/>
    </header>
    <main>
      <div class="side"><CodePanel/><ClauseList/></div>
      <div class="side">
        <Totals/>
        <Results/>
      </div>
    </main>
    <Editor/>
    <dialog.ConfirmDialog/>
    <toasts.ToastList/>
  </div>
}
