// Everything can be built and reviewed by keyboard. These tests only press keys, wherever the focus
// is. They never click a control or hand it the focus, which would hide one that Tab can't reach.
import test_tabs { BrowserTab, css, open_tab, role }
import ./helpers { FakeVoice, announced, open_with, press_all, sentences, settle }
import ./rules/examples { Example }
import ./rules/helpers as rules { clause }
import ./voice { Voice }

with test_tabs

const most_stops = 150

// The arrow keys choose among the tabs, so only the selected one is a stop.
const controls = ":is(button, input, select, textarea, summary, a, [role=button], [role=listbox])"
  + ":not(:disabled, [role=tab][aria-selected=false])"

// Presses Tab until the target has the focus, and then presses these keys.
fn use(tab: BrowserTab, target: Str, keys: Str = "enter") {
  for _ in 0..most_stops {
    if tab.is_focused(target) { break }
    tab.press("tab")
  }

  expect tab.is_focused(target)
  press_all(tab, keys)
}

// Goes once round, from `first` and back to it.
fn expect_every_control_is_a_stop(tab: BrowserTab, within: Str, first: Str) {
  use(tab, first, keys: "")
  var reached = 0
  for _ in 0..most_stops {
    if tab.count(css("{within} {controls}:focus")) == 1 {
      expect not tab.name_of(css(":focus")).is_blank()
      reached += 1
    }

    tab.press("tab")
    if tab.is_focused(first) { break }
  }

  expect tab.is_focused(first)
  expect reached == tab.texts(css("{within} {controls}")).size
}

test "Tab reaches every control on the page, and each has a name" {
  set_time_limit(5m)
  code = List.filled_by(11, n => "{n}.\n{n}.;\n{n}.").join("\n")
  tab = open_with(code, [clause(";", :silence), clause(".", :shorten)])
  settle()
  press_all(tab, each("alt+r", "alt+r left", "alt+a", "alt+s", "alt+w", "alt+p"))
  expect_every_control_is_a_stop(tab, "body", "Commands")
}

test "an announcement doesn't trap the focus, on the page or in a dialog" {
  set_time_limit(120s)
  tab = open_with("a", [])
  (keys, last) =
    each(("alt+t", "Redo"), ("alt+t ctrl+z", "Redo"), ("alt+t enter tab", "Applies to"))
  use(tab, "New clause", keys: keys)
  use(tab, last, keys: "")
  expect announced(tab, "0 words saved")
}

test "Tab reaches every control in a dialog, and Escape goes back to where she was" {
  set_time_limit(120s)
  tab = open_tab("/")
  tab.press("alt+a")
  (opener, first) = each(
    ("Help", "Close"),
    ("Edit clause 4", "Applies to"),
    ("Edit responsible clause 2", "Applies to"),
    ("Tell lines 4 and 6 apart", "Leave as it is"),
  )
  use(tab, role(:button, opener))
  expect_every_control_is_a_stop(tab, "dialog", first)
  tab.press("escape")
  expect tab.count(role(:dialog)) == 0 and tab.is_focused(role(:button, opener))
}

test "a slip is reached and made heard" {
  set_time_limit(120s)
  tab = open_with("a!\n1!", [clause("!", :silence)])
  tab.press("alt+s")
  settle()
  use(tab, "Next slip: exclamation mark left out")
  use(tab, role(:button, "Make it heard: exclamation mark left out"))
  settle()
  expect_every_control_is_a_stop(tab, "dialog", "Leave as it is")
  press_all(tab, "shift+tab shift+tab enter")
  expect sentences(tab)[1] == "2. Speak exclamation mark in full, after a number."
}

test "each dialog's own button closes it" {
  set_time_limit(120s)
  tab = open_with("a\na;", [clause(";", :silence)])
  tab.press("alt+a")
  (opener, closer) = each(
    ("Help", "Close"),
    ("Edit clause 1", "Cancel"),
    ("Tell lines 1 and 2 apart", "Leave as it is"),
  )
  use(tab, role(:button, opener))
  use(tab, closer)
  expect tab.count(role(:dialog)) == 0 and tab.is_focused(role(:button, opener))
}

test "every field of a clause is filled in" {
  tab = open_with("a", [])
  use(tab, "New clause")
  use(tab, "Applies to", keys: "down")
  use(tab, "What to do", keys: "down down")
  use(tab, "What comes before is", keys: "end tab a")
  use(tab, "What comes after is", keys: "end tab b")
  use(tab, "The line's indentation is", keys: "down down down tab 2")
  use(tab, "Quotes", keys: "down")
  expect_every_control_is_a_stop(tab, "dialog", "Applies to")
  use(tab, "Save clause")
  expect sentences(tab) == [
    "1. Silence capitals, after “a”, before “b”, on a line indented by at least 2 columns, inside quotes.",
  ]
}

test "a half-written clause is kept, and then discarded" {
  tab = open_with("a", [])
  press_all(tab, "alt+n tab x escape")
  use(tab, "Keep editing")
  expect tab.is_focused("Which symbols or names") and tab.value("Which symbols or names") == "x"
  tab.press("escape")
  use(tab, "Discard")
  expect tab.count(role(:dialog)) == 0 and sentences(tab).is_empty()
}

test "the clauses are exported, deleted and restored, and that's undone and redone" {
  set_time_limit(120s)
  (tab, keys) =
    (open_with("a;", [clause(";", :silence), clause("!", :silence)]), each("enter", "space"))
  use(tab, "Export", keys: keys)
  expect tab.downloads().map(file => file.name) == ["spoken-code-clauses.json"]
  use(tab, "Delete clause 1", keys: keys)
  expect sentences(tab) == ["1. Silence exclamation mark."]
  for (button, count) in [("Delete all", 0), ("Restore starters", 7), ("Undo", 0), ("Redo", 7)] {
    use(tab, button, keys: keys)
    if button == "Delete all" { use(tab, "Delete", keys: keys) }
    expect sentences(tab).size == count and tab.is_focused(button)
  }

  tab.press("ctrl+z")
  expect sentences(tab).is_empty()
  tab.press("ctrl+shift+z")
  expect sentences(tab).size == 7
}

// A test can't work the browser's file chooser, so this goes as far as the button that opens it.
test "Import is a real button that Tab reaches" {
  tab = open_with("a", [])
  use(tab, role(:button, "Import"), keys: "")
  expect tab.is_focused(css("button", text: "Import"))
}

test "the report is reached by the arrow keys, copied and downloaded" {
  (tab, keys) = (open_with("a", []), each("enter", "space"))
  report =
    "0 words saved, 1 spoken. No lines sound alike.\n\nNo slips are hidden.\n\nReading\nLine 1: a\n"
  settle()
  use(tab, role(:tab, "Reading"), keys: "right right right right")
  use(tab, "Report as plain text", keys: "x")
  expect tab.value("Report as plain text") == report
  use(tab, "Copy report", keys: keys)
  expect tab.copied() == report and announced(tab, "The report was copied.")
  use(tab, "Download report", keys: keys)
  expect tab.downloads().map(file => file.text()) == [report]
}

test "an example is chosen from its menu" {
  tab = open_with("mine", [])
  use(tab, "Load an example", keys: "enter down enter")
  (answer, code) = each(("Cancel", "mine"), ("Replace", Example.python.code))
  use(tab, answer)
  expect tab.value("Code to read") == code and tab.is_focused("Load an example")
}

test "the Commands button opens the palette" {
  tab = open_with("a", [])
  use(tab, "Commands", keys: "enter w o r d i enter")
  expect tab.is_focused(css("#wordiest"))
}

test "a piece's buttons open its clause, or a new one" {
  tab = open_with("a;", [clause("! ;", :silence)])
  press_all(tab, "alt+r left")
  (button, snippets) = each(("Edit that clause", "! ;"), ("New clause for this", ";"))
  use(tab, button)
  expect tab.value("Which symbols or names") == snippets
}

test "a line's buttons play it" with Voice = FakeVoice { is_there: true } {
  tab = open_with("a;", [clause(";", :silence)])
  use(tab, "Play line 1")
  use(tab, "Play it in full", keys: "space")
  expect Voice.start.calls.map(call => call.args.text) == ["a", "a semicolon"]
}

test "the sound-alikes are paged through, and each page starts at its top" {
  set_time_limit(120s)
  tab = open_with(List.filled_by(11, n => "{n}\n{n};").join("\n"), [clause(";", :silence)])
  tab.press("alt+a")
  for (button, count) in [("Next page", 1), ("Previous page", 10)] {
    use(tab, button)
    expect tab.count(css(".finding")) == count and tab.is_focused(css("#alikes"))
  }
}

test "the focus stays in its part of the page, whichever control Undo takes away" {
  set_time_limit(120s)
  tab = open_with("a;\na\n<=", [])
  use(tab, "Restore starters")
  (keys, control, part) = each(
    ("alt+l", "Move Silence capitals.", "clauses"),
    ("alt+l", "Edit clause 1", "clauses"),
    ("alt+r left", "Edit that clause", "results"),
    ("alt+a", "Tell lines 1 and 2 apart", "results"),
    ("alt+a", "Turn off clause 1", "results"),
    ("alt+w", "New clause for less than equals", "results"),
  )
  press_all(tab, keys)
  use(tab, control, keys: "ctrl+z")
  expect not tab.is_visible(control)
  expect tab.count(css("[aria-labelledby={part}-heading]:focus-within")) == 1
}
