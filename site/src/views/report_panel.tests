import test_tabs
import ../helpers { open_with }
import ../rules/helpers as rules { clause }

const expected = """
  2 words saved, 2 spoken. 1 set of lines sounds alike.

  Lines 1 and 2 sound alike: ok
  Line 1: ok
  Line 2: !ok
  Line 2 has “exclamation mark” where line 1 has nothing.
  Clause 2 is responsible: Silence exclamation mark.

  Clauses
  1. Shorten semicolon. Turned off.
  2. Silence exclamation mark. Applies 1 time and saves 2 words.

  Reading
  Line 1: ok
  Line 2: ok

  """

test "the report has every result, to read, copy or download" with test_tabs {
  tab = open_with("ok\n!ok", [clause(";", :shorten), clause("!", :silence)])
  tab.click("Report")
  tab.click("Use clause 1")
  expect tab.value("Report as plain text") == expected
  tab.click("Copy report")
  expect tab.copied() == expected
  tab.click("Download report")
  expect tab.downloads()[0].text() == expected
}
