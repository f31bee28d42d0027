// The field that code is pasted into.
import browser
import icons { Icon }
import extra/code_view
import widgets/dialog
import widgets/menus
import ../rules/examples { Example }

// A tab keeps its own code through a reload, and a new one starts with the last that was changed.
pub var code: Text =
  Storage.get(:session, "code") else Storage.get(:local, "code") else Example.javascript.code

var is_saved = true

task save_code {
  restart on @code

  // A reload isn't a change, and mustn't save over another tab's newer code.
  @is_saved = Storage.get(:session, "code") == @code or save(@code)
}

fn save(text: Str) -> Bool {
  if not Storage.set(:local, "code", text) { return false }

  // An older copy in this tab would hide the one that was just saved.
  if not Storage.set(:session, "code", text) { _ = Storage.set(:session, "code", none) }
  true
}

pub action load_example(example: Example) {
  skip if running

  is_her_own = not @code.is_blank() and Example.all.all(it => it.code != @code)
  question = "Replace your code with the {example.label} example?"
  if is_her_own and not await dialog.confirm(question, accept: "Replace", is_destructive: true) {
    return
  }

  @code = example.code
}

pub view CodePanel() {
  live language = Example.all.first_where(it => it.code == @code)?.name else ""

  <section class="stack" aria-labelledby="code-heading">
    <div class="row">
      <h2 id="code-heading">"Code"</h2>
      <menus.Menu class="ghost end">
        view label() { "Load an example" <Icon name={icons.chevron_down}/> }
        for example in Example.all {
          <menus.MenuItem on.click={load_example(example)}>{example.label}</menus.MenuItem>
        }
      </menus.Menu>
    </div>
    <div on.mount={let_tab_leave(element)}>
      <code_view.CodeField
        id="code"
        aria-label="Code to read"
        aria-describedby="code-hint"
        placeholder="Paste some code here"
        language={@language}
        value={edit @code}
      />
    </div>
    <p id="code-hint" class="hint">"Paste code in any language. It stays in this browser."</p>
    if not @is_saved {
      <p class="alert warning" role="alert">
        "This browser couldn't save the code, so a reload will lose it."
      </p>
    }
  </section>
}

// The field would indent at Tab, and so change the code of someone who's only passing through.
fn let_tab_leave(around_field: HTMLElement) {
  around_field.on_keydown(
    press => if press.key == "Tab" { press.stop_propagation() },
    capture: true,
  )
}
