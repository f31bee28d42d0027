// The keyboard shortcuts, with the palette and the help that list them.
import browser
import icons { Icon }
import widgets/shortcuts { Command }
import widgets/toasts
import ./rules/draft { Draft }
import ./rules/sentences { slip_count, summary }
import ./search
import ./views/editor
import ./views/help { Help }
import ./views/results
import ./workspace

// None is a plain letter, since a screen reader keeps those for itself.
table Action | label: Str                       | keys: Str {
  new_clause | "New clause"                     | "alt+n"
  code       | "Go to the code"                 | "alt+c"
  clauses    | "Go to the list of clauses"      | "alt+l"
  reading    | "Go to the reading"              | "alt+r"
  alikes     | "Go to the sound-alikes"         | "alt+a"
  slips      | "Go to the slips"                | "alt+s"
  wordiest   | "Go to the wordiest punctuation" | "alt+w"
  report     | "Go to the report"               | "alt+p"
  totals     | "Announce the totals"            | "alt+t"
  undo       | "Undo a change to the clauses"   | "mod+z"
  redo       | "Redo a change to the clauses"   | "mod+shift+z"
  palette    | "Find a command"                 | "mod+k"
  help       | "Help"                           | "f1"
}

live listed = Action.all.map(id => Command { id, label: id.label, keys: id.keys })

// On a Mac, the Option key types characters that code needs, such as ~ and |.
var listener = shortcuts.Listener(alt_in_fields: not window.navigator.user_agent.contains("Mac"))
var shows_palette = false
var shows_help = false

pub fn press(event: KeyEvent) {
  if @listener.press(event, @listed) is some(chosen) { run(chosen) }
}

fn run(chosen: Action) {
  match chosen {
    :new_clause => editor.open(Draft {})
    :code => Window.focus("code")
    :clauses => Window.focus("clauses-heading")
    :reading => results.go_to(:reading)
    :alikes => results.go_to(:alikes)
    :slips => results.go_to(:slips)
    :wordiest => results.go_to(:wordiest)
    :report => results.go_to(:report)
    :totals => announce_totals()
    :undo => workspace.undo()
    :redo => workspace.redo()
    :palette => @shows_palette = true
    :help => @shows_help = true
  }
}

// If the slips aren't known yet, their total follows when they are.
action announce_totals() {
  restart if running

  toasts.show("{summary(workspace.outcome)} {slip_count(search.groups)}")
  if search.groups is not none { return }
  await until search.groups is not none
  toasts.show(slip_count(search.groups))
}

pub view CommandButtons() {
  <div class="row end">
    <button class="ghost" on.click={run(:palette)}><Icon name={icons.keyboard}/>"Commands"</button>
    <button class="ghost" aria-keyshortcuts="F1" on.click={run(:help)}>
      <Icon name={icons.info}/>"Help"
    </button>
  </div>
  if @shows_palette {
    <shortcuts.Palette commands={@listed} on.run={run(value)} on.close={@shows_palette = false}/>
  }
  if @shows_help {
    <Help on.close={@shows_help = false}><shortcuts.Sheet commands={@listed}/></Help>
  }
}
