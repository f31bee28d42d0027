import test_tabs { BrowserTab, css, open_tab }
import ../helpers { announced, open_with, sentences }
import ../rules/clauses { Clause }
import ../rules/helpers as rules { clause }

with test_tabs

fn import_file(tab: BrowserTab, text: Str) {
  tab.add_file("mine.json", "application/json", text.bytes)
  tab.type(css("input[type=file]"), "mine.json")
}

test "clauses that were exported can be imported again" {
  tab = open_tab("/")
  before = sentences(tab)
  tab.click("Export")
  tab.click("Delete all")
  expect tab.is_visible("0 words saved")
  import_file(tab, tab.downloads()[0].text())
  expect announced(tab, "7 clauses imported. 56 words saved") and sentences(tab) == before
}

test "a wrong file changes nothing" {
  tab = open_tab("/")
  import_file(tab, each("hello", `[{"target":"spaces","effect":"silence","nxet":"edge"}]`))
  expect announced(tab, "Nothing was imported") and sentences(tab).size == 7
}

test "one Undo takes back a button that was pressed twice" {
  tab = open_tab("/")
  for button in ["Delete all", "Restore starters", "Restore starters"] { tab.click(button) }
  expect sentences(tab).size == 7
  tab.click("Undo")
  expect sentences(tab).is_empty()
}

test "an import doesn't drop her own clauses unasked" {
  tab = open_with("a", [clause("!", :silence)])
  import_file(tab, `[{"target":"spaces","effect":"silence"}]`)
  tab.reload()
  expect sentences(tab) == ["1. Silence exclamation mark."]
}

test "she's asked just when new clauses would replace one that she wrote" {
  set_time_limit(120s)
  (mine, theirs) = (clause("!", :silence), clause("?", :silence))
  (hers, in_file): (List<Clause>, List<Clause>) = (each([], [theirs], [theirs, mine]), [theirs])
  tab = open_with("a", starter_clauses().clauses[..1] + hers)
  before = sentences(tab)
  is_import = each(true, false)
  if is_import { import_file(tab, json.encode(in_file)) } else { tab.click("Restore starters") }

  is_asked = hers.size > if is_import { 1 } else { 0 }
  expect tab.is_visible("Replace") == is_asked
  answer = if is_asked { each("Cancel", "Replace") } else { "" }
  if is_asked { tab.press_in(answer, "enter") }
  if answer == "Cancel" {
    expect sentences(tab) == before
  } else {
    expect sentences(tab).size == if is_import { 1 } else { 7 }
  }
}

test "Delete all asks before a clause of her own goes, and is one step of Undo" {
  tab = open_with("a", starter_clauses().clauses + [clause("!", :silence)])
  before = sentences(tab)
  tab.press_in("Delete all", "enter")
  expect tab.is_visible("Delete all the clauses? That deletes 1 of your own.")
  if each(true, false) { tab.press("escape") } else { tab.press_in("Cancel", "enter") }
  expect tab.is_focused("Delete all") and sentences(tab) == before
  tab.reload()
  expect sentences(tab) == before and before.size == 8

  for button in ["Delete all", "Delete"] { tab.press_in(button, "enter") }
  expect sentences(tab).is_empty()
  tab.press_in("Undo", "enter")
  expect sentences(tab) == before
}
