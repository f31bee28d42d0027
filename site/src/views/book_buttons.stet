// The buttons that act on all the clauses at once.
import browser
import json
import uploads
import widgets/dialog
import widgets/toasts
import ../rules/clauses { Clause }
import ../rules/examples { starter_clauses }
import ../rules/rulebook { Rulebook }
import ../workspace

pub view BookButtons() {
  <div class="row" style.gap="0.25rem" role="group" aria-label="All the clauses">
    <button class="small" on.click={download()}>"Export"</button>
    <uploads.FileButton
      class="small"
      accept=".json"
      multiple={false}
      on.files={for file in value { load(file) }}
    >
      "Import"
    </uploads.FileButton>
    <button
      class="small ghost"
      on.click={await replace_with(starter_clauses(), "Starter clauses restored")}
    >
      "Restore starters"
    </button>
    <button
      class="small ghost"
      on.click={await replace_with(Rulebook([]), "All clauses deleted", verb: "Delete")}
    >
      "Delete all"
    </button>
  </div>
}

fn download() {
  Files.download(
    File([json.pretty(json.encode(workspace.book.clauses))], "spoken-code-clauses.json")
  )
}

action load(file: File) {
  queue if running

  text = await Files.read_text(file) else return refuse("it isn't text")

  // A misspelled condition has to be refused, or its clause would silence more than was meant.
  loaded = json.decode_strict<List<Clause>>(text) catch error { return refuse("{error}") }
  await replace_with(Rulebook(loaded), "{loaded.size.with_noun("clause", "clauses")} imported")
}

// Undo doesn't outlast a reload, so she's asked before a clause that she wrote is dropped.
pub fn replace_with(book: Rulebook, news: Str, verb: Str = "Replace") {
  loop {
    lost = workspace.lost_to(book)
    question = "{verb} all the clauses? That deletes {lost.size} of your own."
    if not lost.is_empty()
        and not await dialog.confirm(question, accept: verb, is_destructive: true) {
      return
    }

    // If another tab has changed her clauses meanwhile, she's asked again.
    if workspace.lost_to(book) == lost { return workspace.replace_all(book, news) }
  }
}

fn refuse(reason: Str) {
  toasts.show(
    "Nothing was imported, since that isn't a file of clauses: {reason}",
    kind: :error,
    duration: 15s,
  )
}
