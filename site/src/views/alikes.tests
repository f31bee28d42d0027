import test_tabs { css, open_tab }
import ../helpers { open_with }
import ../rules/helpers as rules { clause }

with test_tabs

test "lines that sound alike are listed with their difference and the clauses responsible" {
  tab = open_tab("/")
  tab.press_in("Reading", "right")
  expect tab.texts(css(".finding h3, .heard")) == [
    "Lines 4 and 6 sound alike",
    "4 spaces cost equals base plus wrap asterisk rate",
    "Lines 9 and 10 sound alike",
    "notify user id",
  ]
  expect tab.texts(css(".difference, .cause")) == [
    "Line 4 has “left paren” and “right paren” where line 6 has nothing.",
    "2. Silence left paren or right paren, outside quotes.",
    "Line 9 has “cap id”, but line 10 has “underscore id”.",
    "5. Silence capitals.",
    "6. Silence underscore, after a name, before a name.",
  ]
  expect tab.texts(css(".finding mark")).join("") == "()Id_id"
}

test "turning off the responsible clause mends the finding, and the focus isn't lost" {
  tab = open_with("}\n\n}", [clause(";", :silence), clause("}", :silence)])
  tab.click("Sound-alikes (1)")
  expect tab.texts(css(".written")) == ["Line 1 }", "Line 2 a blank line"]
  tab.press_in("Repeated on 1 more line", "enter")
  expect tab.texts(css("details p")) == ["Line 3"]
  tab.press_in("Turn off clause 2", "enter")
  expect tab.is_visible("Sound-alikes (0)") and tab.is_focused(css("#alikes"))
}

test "lines that sound alike by themselves are reported too" {
  tab = open_with("rm -rf /tmp\nrm -rf / tmp", [])
  tab.click("Sound-alikes (1)")
  expect tab.texts(css(".difference, .cause"))
    == ["Line 2 has a space where line 1 has nothing.", no_clause_sentence]
}

test "every finding can be reached, even when the last page goes" {
  tab = open_with(List.filled_by(11, n => "{n}\n{n};").join("\n"), [clause(";", :silence)])
  tab.click("Sound-alikes (11)")
  expect tab.count(css(".finding")) == 10
  tab.click("Next page")
  expect tab.texts(css(".finding h3")) == ["Lines 21 and 22 sound alike"]
  tab.type("Code to read", "a\na;")
  expect tab.texts(css(".finding h3")) == ["Lines 1 and 2 sound alike"]
}

test "the responsible clause can be narrowed from its finding" {
  tab = open_with("'a,b'\n'a b'", [clause(";", :silence), clause(",", :silence)])
  tab.click("Sound-alikes (1)")
  tab.press_in("Edit responsible clause 2", "enter")
  tab.type("Quotes", "Outside quotes")
  tab.press_in("Save clause", "enter")
  expect tab.is_visible("Sound-alikes (0)") and tab.is_focused(css("#alikes"))
}

test "each of three spellings is explained, by a clause that has been renumbered" {
  tab = open_with("a\n!a\na?", [clause(";", :silence), clause("! ?", :silence)])
  tab.click("Delete clause 1")
  tab.click("Sound-alikes (1)")
  expect tab.texts(css(".finding h3, .difference")) == [
    "Lines 1, 2 and 3 sound alike",
    "Line 2 has “exclamation mark” where line 1 has nothing.",
    "Line 3 has “question mark” where line 1 has nothing.",
  ]
  tab.press_in("Turn off clause 1", "enter")
  expect tab.is_visible("Sound-alikes (0)")
}
