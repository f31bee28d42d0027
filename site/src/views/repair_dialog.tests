import test_tabs { BrowserTab, css, open_tab, role }
import ../helpers { announced, open_slips, open_with, settle, spoken }
import ../rules/helpers as rules { clause, say }

with test_tabs

test "the cheapest repair is one key away, and costs what it said" {
  tab = open_tab("/")
  tab.click("Sound-alikes (2)")
  tab.press_in("Tell lines 4 and 6 apart", "enter")
  expect tab.texts(css(".repair")) == [
    "Add a clause: Speak left paren in full, after equals. Costs 2 words",
    "Add a clause: Speak right paren in full, before asterisk. Costs 2 words",
    "Turn off clause 2: Silence left paren or right paren, outside quotes. Costs 28 words",
  ]
  expect tab.is_visible("56 words saved")
  tab.press("enter")
  expect announced(tab, "Clause 8 added. 54 words saved, 71 spoken. 1 set of lines sounds alike.")
  expect tab.is_focused(css("#alikes"))
}

test "a repair can turn a clause off" {
  tab = open_tab("/")
  tab.click("Sound-alikes (2)")
  tab.click("Tell lines 9 and 10 apart")
  tab.press("enter")
  expect announced(tab, "Clause 6 turned off. 55 words saved")
}

test "a repair can save words" {
  tab = open_with("a = b\na is set to b", [clause("=", say("is set to"))])
  tab.click("Sound-alikes (1)")
  tab.click("Tell lines 1 and 2 apart")
  expect tab.texts(css(".repair"))[0]
    == "Turn off clause 1: Say “is set to” for equals. Saves 2 words"
  tab.press("enter")
  expect announced(tab, "Clause 1 turned off. 0 words saved, 8 spoken. No lines sound alike.")
}

test "the first repair doesn't leave a symbol to a clause that silences it" {
  tab = open_with("if !ready\nif not ready", [clause("!", :silence), clause("!", say("not"))])
  tab.click("Sound-alikes (1)")
  tab.click("Tell lines 1 and 2 apart")
  expect tab.texts(css(".repair")) == [
    "Add a clause: Speak exclamation mark in full. Costs 1 word",
    "Add a clause: Speak spaces in full, before a name. Costs 2 words",
  ]
  tab.press("enter")
  tab.click("Reading")
  expect spoken(tab)[0] == "Line 1: if exclamation mark ready."
}

test "she's told when no repair is found" {
  tab = open_with("sum\nsome", [])
  tab.click("Sound-alikes (1)")
  tab.click("Tell lines 1 and 2 apart")
  expect tab.has_text(css("#repair-note"), "No simple change was found.")
  tab.press("escape")
  expect tab.is_focused("Tell lines 1 and 2 apart")
}

test "lines that differ only in their indentation have repairs" {
  tab = open_tab("/")
  tab.type("Code to read", "  a\n  x\n    b\n    x")
  tab.click("Sound-alikes (1)")
  tab.click("Tell lines 2 and 4 apart")
  expect tab.texts(css(".repair")) == [
    "Add a clause: Speak indentation in full, on a line indented by at least 4 columns. Costs 2 words",
    "Turn off clause 7: Silence indentation, on a line indented like the one above. Costs 4 words",
  ]
}

fn open_slip_repairs(code: Str, kind: Str, symbol: Str) -> BrowserTab {
  tab = open_slips(code, [clause(symbol, :silence)])
  tab.press_in("Make it heard: {kind}", "enter")
  settle()
  tab
}

test "a slip's cheapest repair is one key away, does what it said, and is one step of Undo" {
  tab = open_slip_repairs("if a != b:\n    go(!c)", "exclamation mark left out", "!")
  expect tab.texts(css(".repair")) == [
    "Add a clause: Speak exclamation mark in full, after a name. Leaves 1 slip of this kind hidden. Costs 2 words",
    "Turn off clause 1: Silence exclamation mark. Leaves no slips of this kind hidden. Costs 4 words",
  ]
  tab.press("enter")
  expect announced(tab, "Clause 2 added. 2 words saved, 15 spoken. No lines sound alike.")
  settle()
  expect tab.is_focused(css("#slips")) and tab.is_visible("Exclamation mark left out: 1 slip")
  expect tab.texts(css(".source")) == ["go(!c)", "go(c)"]
  tab.press("ctrl+z")
  settle()
  expect tab.is_visible("Exclamation mark left out: 2 slips") and tab.is_visible("4 words saved")
}

test "the repairs are for the slip that she has reached, and she goes on from there" {
  tab = open_slip_repairs("a!\n1!\n+!", "exclamation mark left out", "!")
  tab.press("escape")
  expect tab.is_focused("Make it heard: exclamation mark left out")
  tab.click("Next slip: exclamation mark left out")
  tab.click("Make it heard: exclamation mark left out")
  settle()
  expect tab.is_visible("Make it heard: exclamation mark left out, on line 2")
  tab.press("enter")
  settle()
  expect tab.is_visible("Exclamation mark left out: 2 slips")
    and tab.texts(css(".source")) == ["+!", "+"]
}

test "she's told when a slip has no repair" {
  tab = open_slip_repairs("a+\na plus", "plus left out", "+")
  expect tab.has_text(css("#repair-note"), "No simple change was found.")
}

test "a slip's repairs go if another tab changes the clauses" {
  tab = open_slip_repairs("a!", "exclamation mark left out", "!")
  expect tab.count(role(:dialog)) == 1
  open_tab("/").click("Delete clause 1")
  expect tab.count(role(:dialog)) == 0 and tab.is_focused(css("#slips"))
}
