import test_tabs { BrowserTab, css, open_tab }
import ../helpers { announced, open_with, sentences }
import ../rules/helpers as rules { clause }

with test_tabs

fn import_file(tab: BrowserTab, text: Str) {
  tab.add_file("mine.json", "application/json", text.bytes)
  tab.type(css("input[type=file]"), "mine.json")
}

test "clauses that were exported can be imported again" {
  tab = open_tab("/")
  before = sentences(tab)
  tab.click("Export")
  tab.click("Delete all")
  expect tab.is_visible("0 words saved")
  import_file(tab, tab.downloads()[0].text())
  expect announced(tab, "7 clauses imported. 56 words saved") and sentences(tab) == before
}

test "a wrong file changes nothing" {
  tab = open_tab("/")
  import_file(tab, each("hello", `[{"target":"spaces","effect":"silence","nxet":"edge"}]`))
  expect announced(tab, "Nothing was imported") and sentences(tab).size == 7
}

test "one Undo takes back a button that was pressed twice" {
  tab = open_tab("/")
  for button in ["Delete all", "Restore starters", "Restore starters"] { tab.click(button) }
  expect sentences(tab).size == 7
  tab.click("Undo")
  expect sentences(tab).is_empty()
}

test "an import doesn't drop her own clauses unasked" {
  tab = open_with("a", [clause("!", :silence)])
  import_file(tab, `[{"target":"spaces","effect":"silence"}]`)
  tab.reload()
  expect sentences(tab) == ["1. Silence exclamation mark."]
}
