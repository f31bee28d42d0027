import test_tabs
import ../helpers { open_with, settle }
import ../rules/helpers as rules { clause }

const expected = """
  2 words saved, 2 spoken. 1 set of lines sounds alike.

  Lines 1 and 2 sound alike: ok
  Line 1: ok
  Line 2: !ok
  Line 2 has “exclamation mark” where line 1 has nothing.
  Clause 2 is responsible: Silence exclamation mark.

  1 hidden slip, of 1 kind.

  Exclamation mark left out: 1 slip
  The first is on line 2. The “exclamation mark” at character 1, at the start of the line, before “ok”.
  Written: !ok
  Slipped: ok
  Spoken: ok
  Clause 2 is responsible: Silence exclamation mark.

  Clauses
  1. Shorten semicolon. Turned off.
  2. Silence exclamation mark. Applies 1 time and saves 2 words.

  Reading
  Line 1: ok
  Line 2: ok

  """

test "the report has every result, to read, copy or download" with test_tabs {
  tab = open_with("ok\n!ok", [clause(";", :shorten), clause("!", :silence)])
  tab.click("Report")
  tab.click("Use clause 1")
  settle()
  expect tab.value("Report as plain text") == expected
  tab.click("Copy report")
  expect tab.copied() == expected
  tab.click("Download report")
  expect tab.downloads()[0].text() == expected
}

test "the report says that the slips are still to come, and keeps the focus when they do"
    with test_tabs {
  tab = open_with("!ok", [clause("!", :silence)])
  tab.press("alt+p")
  settle()
  tab.type("Code to read", "!ok!")
  tab.press("alt+p")
  expect tab.value("Report as plain text").contains("\nStill looking for slips.\n\nClauses\n")
  settle()
  expect tab.value("Report as plain text").contains("\n2 hidden slips, of 1 kind.\n")
  expect tab.is_focused("Report as plain text")
}

test "the caret stays by the same text, or goes to the start of what has changed" {
  expect [0, 2, 3, 4, 5].map(caret => same_place(caret, "é.ab.", "é.wxyz.")) == [0, 2, 2, 6, 7]
}
