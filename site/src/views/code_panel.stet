// The field that code is pasted into.
import browser
import icons { Icon }
import widgets/dialog
import widgets/menus
import ../pasted
import ../rules/examples { Example }

action load_example(example: Example) {
  skip if running

  is_her_own = not pasted.code.is_blank() and Example.all.all(it => it.code != pasted.code)
  question = "Replace your code with the {example.label} example?"
  if is_her_own and not await dialog.confirm(question, accept: "Replace", is_destructive: true) {
    return
  }

  pasted.set(example.code)
}

pub view CodePanel() {
  live language = Example.all.first_where(it => it.code == pasted.code)?.name else ""

  <section class="stack" aria-labelledby="code-heading">
    <div class="row">
      <h2 id="code-heading">"Code"</h2>
      <menus.Menu class="ghost end">
        view label() { "Load an example" <Icon name={icons.chevron_down}/> }
        for example in Example.all {
          <menus.MenuItem on.click={load_example(example)}>{example.label}</menus.MenuItem>
        }
      </menus.Menu>
    </div>
    <div on.mount={let_tab_leave(element)}>
      <pasted.Field
        id="code"
        aria-label="Code to read"
        aria-describedby="code-hint"
        placeholder="Paste some code here"
        language={@language}
      />
    </div>
    <p id="code-hint" class="hint">"Paste code in any language. It stays in this browser."</p>
    if not pasted.is_saved {
      <p class="alert warning" role="alert">
        "This browser couldn't save the code, so a reload will lose it."
      </p>
    }
  </section>
}

// The field would indent at Tab, and so change the code of someone who's only passing through.
fn let_tab_leave(around_field: HTMLElement) {
  around_field.on_keydown(
    press => if press.key == "Tab" { press.stop_propagation() },
    capture: true,
  )
}
