import test_tabs { BrowserTab, css, open_tab, role }
import ../helpers { announced, import_file, in_another_tab, open_with, sentences }
import ../rules/clauses { Clause }
import ../rules/helpers as rules { clause, say }

with test_tabs

test "clauses that were exported can be imported again" {
  tab = open_tab("/")
  before = sentences(tab)
  tab.click("Export")
  tab.click("Delete all")
  expect tab.is_visible("0 words saved")
  import_file(tab, tab.downloads()[0].text())
  expect announced(tab, "7 clauses imported. 56 words saved") and sentences(tab) == before
}

test "a wrong file changes nothing" {
  tab = open_tab("/")
  import_file(tab, each("hello", `[{"target":"spaces","effect":"silence","nxet":"edge"}]`))
  expect announced(tab, "Nothing was imported") and sentences(tab).size == 7
}

test "one Undo takes back a button that was pressed twice" {
  tab = open_tab("/")
  for button in ["Delete all", "Restore starters", "Restore starters"] { tab.click(button) }
  expect sentences(tab).size == 7
  tab.click("Undo")
  expect sentences(tab).is_empty()
}

test "restoring the starters that she already has changes nothing, and leaves nothing to undo" {
  tab = open_tab("/")
  tab.click("Restore starters")
  expect announced(tab, "Nothing changed.")
  tab.press("ctrl+z")
  expect announced(tab, "There's nothing to undo.")
  tab.press("ctrl+shift+z")
  expect announced(tab, "There's nothing to redo.")
}

test "an import doesn't drop her own clauses unasked" {
  tab = open_with("a", [clause("!", :silence)])
  import_file(tab, `[{"target":"spaces","effect":"silence"}]`)
  tab.reload()
  expect sentences(tab) == ["1. Silence exclamation mark."]
}

// Each button that replaces all the clauses, its answer for yes, and how many clauses it leaves.
table Replacer | label: Str         | accept: Str | left: Int {
  from_file    | "Import"           | "Replace"   | 1
  starters     | "Restore starters" | "Replace"   | 7
  nothing      | "Delete all"       | "Delete"    | 0
}

fn Replacer.press(self, tab: BrowserTab) {
  if self == :from_file {
    import_file(tab, json.encode([clause("?", :silence)]))
  } else {
    tab.click(@label)
  }
}

test "she's asked just when a clause that she wrote would go, and is told how many" {
  set_time_limit(5m)
  (mine, in_file) = (Clause { ..clause("!", :silence), is_on: false }, clause("?", :silence))
  hers: List<Clause> = each([], [in_file], [in_file, mine])
  tab = open_with("a", starter_clauses().clauses[..1] + hers)
  before = sentences(tab)
  button = each(Replacer.from_file, Replacer.starters, Replacer.nothing)
  button.press(tab)

  lost = hers.count(it => button != :from_file or it != in_file)
  expect tab.is_visible(role(:button, button.accept)) == (lost > 0)
  answer = if lost > 0 { each("Cancel", button.accept) } else { "" }
  if lost > 0 {
    expect tab.has_text(css("dialog"), "That deletes {lost} of your own.")
    tab.press_in(answer, "enter")
  }

  if answer == "Cancel" {
    expect sentences(tab) == before
  } else {
    expect sentences(tab).size == button.left
  }
}

test "a yes doesn't cover a clause that she wrote in another tab after she was asked" {
  set_time_limit(5m)
  tab = open_with("a", [clause("!", say("not"))])
  button = each(Replacer.from_file, Replacer.starters, Replacer.nothing)
  button.press(tab)

  (opener, lost) = each(("New clause", 2), ("Edit clause 1", 1))
  other = in_another_tab([opener], clause(";", say("stop")))

  tab.press_in(button.accept, "enter")
  expect sentences(other).last() == "{lost}. Say “stop” for semicolon."
  expect tab.has_text(css("dialog"), "That deletes {lost} of your own.")
  tab.press_in(button.accept, "enter")
  expect sentences(tab).size == button.left and tab.count(css("dialog")) == 0
}

test "Delete all asks before a clause of her own goes, and is one step of Undo" {
  tab = open_with("a", starter_clauses().clauses + [clause("!", :silence)])
  before = sentences(tab)
  tab.press_in("Delete all", "enter")
  expect tab.is_visible("Delete all the clauses? That deletes 1 of your own.")
  if each(true, false) { tab.press("escape") } else { tab.press_in("Cancel", "enter") }
  expect tab.is_focused("Delete all") and sentences(tab) == before
  tab.reload()
  expect sentences(tab) == before and before.size == 8

  for button in ["Delete all", "Delete"] { tab.press_in(button, "enter") }
  expect sentences(tab).is_empty()
  tab.press_in("Undo", "enter")
  expect sentences(tab) == before
}
