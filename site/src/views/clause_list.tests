import test_tabs { BrowserTab, becomes_true, css, open_tab }
import ../helpers { announced, open_with, press_all, sentences, spoken }
import ../rules/helpers as rules { clause, say }

with test_tabs

fn open() -> BrowserTab {
  open_with("f(a)(b)", [clause("(", say("of")), clause("( )", :silence)])
}

test "each clause says what it saves, and can be turned off by the keyboard" {
  tab = open()
  expect tab.texts(css(".usage"))
    == ["Applies nowhere in this code.", "Applies 4 times and saves 8 words."]
  tab.press_in("Use clause 2", "space")
  expect announced(tab, "Clause 2 turned off. 2 words saved, 9 spoken. No lines sound alike.")
  tab.reload()
  expect tab.texts(css(".usage")) == ["Applies 2 times and saves 2 words.", "Turned off."]
}

test "a clause that's moved down by the keyboard overrides the other" {
  tab = open()
  tab.focus("Use clause 1")
  press_all(tab, "shift+tab space down space")
  expect sentences(tab) == ["1. Silence left paren or right paren.", "2. Say “of” for left paren."]
  expect spoken(tab) == ["Line 1: f of a of b."]
}

test "deleting keeps the focus nearby, and can be undone and redone" {
  tab = open()
  tab.click("Delete clause 2")
  expect tab.is_focused("Use clause 1")
  tab.click("Delete clause 1")
  expect tab.is_focused(css("#clauses-heading")) and sentences(tab).is_empty()
  tab.click("Undo")
  tab.click("Undo")
  expect announced(tab, "Undone: Clause 2 deleted. 8 words saved") and tab.is_disabled("Undo")
  tab.click("Redo")
  expect announced(tab, "Redone: Clause 2 deleted.")
  expect sentences(tab) == ["1. Say “of” for left paren."]
}

test "the focus isn't lost when Undo takes away the clause that has it" {
  tab = open_with("a", [])
  tab.click("Restore starters")
  tab.press_in("Use clause 7", "ctrl+z")
  expect tab.count(css("[aria-labelledby=clauses-heading]:focus-within")) == 1
}

test "Undo can't erase what another tab did" {
  tab = open()
  tab.click("Use clause 1")
  open_tab("/").click("Delete clause 2")
  expect becomes_true(1s, () => sentences(tab).size == 1) and tab.is_disabled("Undo")
}

test "she's told if her saved clauses are damaged" {
  tab = open()
  tab.store(:local, "clauses", "[oops")
  tab.reload()
  expect tab.is_visible("Your saved clauses couldn't be read, so these are the starter ones.")
}

test "a change that can't be saved still applies, and she's told" {
  tab = open()
  tab.set_storage_full(true)
  tab.click("Use clause 2")
  expect spoken(tab) == ["Line 1: f of a right paren of b right paren."]
  expect tab.texts(css("[role=alert]")).any(text => text.contains("save"))
}
