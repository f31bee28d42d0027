import test_tabs { BrowserTab, css, open_tab, wait }
import ./helpers { announced, open_with }
import ./rules/helpers as rules { clause }

with test_tabs

// Presses Alt+T once the earlier announcements have gone, and returns what it says.
fn totals(tab: BrowserTab) -> Text {
  wait(10s)
  tab.press("alt+t")
  tab.texts(css(".toast")).join(" ")
}

test "Alt+T adds the total of hidden slips" {
  expect totals(open_tab("/")).contains(
    "56 words saved, 69 spoken. 2 sets of lines sound alike. 45 hidden slips, of 9 kinds."
  )
}

test "looking for slips leaves the code, the counts and the sound-alikes as they were" {
  code = "if a != b:\n    go(!c)"
  tab = open_with(code, [clause("!", :silence)])
  expect totals(tab)
    .contains("4 words saved, 13 spoken. No lines sound alike. 2 hidden slips, of 1 kind.")
  expect tab.value("Code to read") == code and tab.stored(:local, "code") == code
  expect tab.attribute("Undo", "aria-disabled") == "true"
}

test "after a change, Alt+T never gives the old total, and the new one follows" {
  tab = open_with("!a", [clause("!", :silence)])
  wait(1s)
  (change, total) = each(
    ("code", "2 hidden slips, of 1 kind."),
    ("clauses", "No slips are hidden."),
    ("other tab", "No slips are hidden."),
  )
  match change {
    "code" => tab.type("Code to read", "!a!")
    "clauses" => tab.click("Use clause 1")
    else => tab.store(:local, "clauses", `{"clauses":[]}`)
  }

  tab.press("alt+t")
  expect announced(tab, "Still looking for slips.") and not announced(tab, "hidden")
  wait(1s)
  expect announced(tab, total) and not announced(tab, "1 hidden")
}

test "a change that comes during the search gets its own answer" {
  tab = open_with("!a", [clause("!", :silence)])
  wait(1s)
  tab.type("Code to read", "!a!")
  wait(lull_before_search + 1ms * each(5, 15, 25))
  tab.type("Code to read", "!a!1!")
  expect totals(tab).contains("3 hidden slips")
}
