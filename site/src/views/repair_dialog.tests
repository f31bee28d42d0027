import test_tabs { css, open_tab }
import ../helpers { announced, open_with }

with test_tabs

test "the cheapest repair is one key away, and costs what it said" {
  tab = open_tab("/")
  tab.click("Sound-alikes (2)")
  tab.press_in("Tell lines 4 and 6 apart", "enter")
  expect tab.texts(css(".repair")) == [
    "Add a clause: Speak left paren in full, after equals. Costs 2 words",
    "Add a clause: Speak right paren in full, before asterisk. Costs 2 words",
    "Turn off clause 2: Silence left paren or right paren, outside quotes. Costs 28 words",
  ]
  expect tab.is_visible("56 words saved")
  tab.press("enter")
  expect announced(tab, "Clause 8 added. 54 words saved, 71 spoken. 1 set of lines sounds alike.")
  expect tab.is_focused(css("#alikes"))
}

test "a repair can turn a clause off" {
  tab = open_tab("/")
  tab.click("Sound-alikes (2)")
  tab.click("Tell lines 9 and 10 apart")
  tab.press("enter")
  expect announced(tab, "Clause 6 turned off. 55 words saved")
}

test "she's told when no repair is found" {
  tab = open_with("sum\nsome", [])
  tab.click("Sound-alikes (1)")
  tab.click("Tell lines 1 and 2 apart")
  expect tab.has_text(css("#repair-note"), "No simple change was found.")
  tab.press("escape")
  expect tab.is_focused("Tell lines 1 and 2 apart")
}

test "lines that differ only in their indentation have repairs" {
  tab = open_tab("/")
  tab.type("Code to read", "  a\n  x\n    b\n    x")
  tab.click("Sound-alikes (1)")
  tab.click("Tell lines 2 and 4 apart")
  expect tab.texts(css(".repair")) == [
    "Add a clause: Speak indentation in full, on a line indented by at least 4 columns. Costs 2 words",
    "Turn off clause 7: Silence indentation, on a line indented like the one above. Costs 4 words",
  ]
}
