// The code that she has pasted, and the saving of it.
import extra/code_view
import ./rules/examples { Example }

// A tab keeps its own code through a reload, and a new one starts with the last that was changed.
pub var code: Text =
  Storage.get(:session, "code") else Storage.get(:local, "code") else Example.javascript.code

pub var is_saved = true

task save_code {
  restart on @code

  // A reload isn't a change, and mustn't save over another tab's newer code.
  @is_saved = Storage.get(:session, "code") == @code or save(@code)
}

fn save(text: Str) -> Bool {
  if not Storage.set(:local, "code", text) { return false }

  // An older copy in this tab would hide the one that was just saved.
  if not Storage.set(:session, "code", text) { _ = Storage.set(:session, "code", none) }
  true
}

pub fn set(text: Str) { @code = text }

// Only a var's own file can tie a field to it. All else about the field is up to the caller.
pub view Field(language: Str, ...code_view.CodeField) {
  <code_view.CodeField language={language} value={edit @code} .../>
}
