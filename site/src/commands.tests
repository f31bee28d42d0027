import test_tabs { css, open_tab, wait }
import ./helpers { announced, press_all, sentences }

with test_tabs

test "each part of the page is one shortcut away, even from the code field" {
  tab = open_tab("/")
  tab.type("Code to read", each("a;\na", ""))
  places = [
    ("r", "#reading"), ("a", "#alikes"), ("s", "#slips"), ("w", "#wordiest"), ("p", "#report"),
    ("l", "#clauses-heading"), ("c", "#code"),
  ]
  for (letter, place) in places {
    tab.press("alt+{letter}")
    expect tab.is_focused(css(place))
  }
}

test "the totals are announced after a paste, and when she asks" {
  tab = open_tab("/")
  tab.type("Code to read", "a;\na")
  totals = "1 word saved, 2 spoken. 1 set of lines sounds alike."
  wait(2s)
  expect tab.texts(css("#announcer")) == [totals]
  tab.press("alt+t")
  expect announced(tab, totals)
}

test "an announcement goes by itself, or when its × is clicked" {
  tab = open_tab("/")
  tab.press("alt+t")
  expect tab.count(css(".toast")) == 1
  wait(6s)
  expect tab.count(css(".toast")) == 0
  tab.press("alt+t")
  tab.hover(css(".toast"))
  tab.click("Dismiss")
  wait(1s)
  expect tab.count(css(".toast")) == 0
}

test "Tab passes through the code without changing it" {
  tab = open_tab("/")
  tab.type("Code to read", "a")
  (key, next) = each(("tab", "Undo"), ("shift+tab", "Load an example"))
  tab.press(key)
  expect tab.is_focused(next) and tab.value("Code to read") == "a"
}

test "Ctrl+Z leaves the clauses alone while she's in the code" {
  tab = open_tab("/")
  tab.click("Delete clause 1")
  tab.press_in("Code to read", "ctrl+z")
  expect sentences(tab).size == 6
  press_all(tab, "tab ctrl+z")
  expect sentences(tab).size == 7
}

test "the palette runs a command, and F1 opens the help" {
  tab = open_tab("/")
  press_all(tab, "ctrl+k a l i k e enter")
  expect tab.is_focused(css("#alikes"))
  tab.press("f1")
  expect tab.is_visible("Announce the totals") and tab.is_visible("Go to the slips")
  press_all(tab, "escape alt+n")
  expect tab.is_focused("Applies to")
}
