import test_tabs { BrowserTab, css, open_tab }
import ../helpers { open_slips, open_with, settle }
import ../rules/helpers as rules { capitals, clause, indentation }

with test_tabs

const two_bangs = "if a != b:\n    go(!c)"

fn headings(tab: BrowserTab) -> List<Text> { tab.texts(css("#slips-total, .finding h3")) }

test "the first example's slips are listed by kind, each with its clauses" {
  tab = open_tab("/")
  settle()
  tab.click("Slips (45)")
  expect headings(tab) == [
    "45 hidden slips, of 9 kinds.",
    "Left paren left out: 7 slips",
    "Left paren swapped for right paren: 7 slips",
    "Right paren left out: 7 slips",
    "Right paren swapped for left paren: 7 slips",
    "Semicolon left out: 6 slips",
    "Lost capitals: 4 slips",
    "Left brace swapped for right brace: 3 slips",
    "Right brace swapped for left brace: 3 slips",
    "Underscore left out: 1 slip",
  ]
  expect tab.texts(css(".cause")).map(cause => "{cause.cut('.').0}").join(" ")
    == "2 2 2 2 1 5 3 3 6"
}

test "she goes through a kind's slips one at a time, and the focus stays on her button" {
  tab = open_slips(two_bangs, [clause("!", :silence)])
  first: List<Text> = [
    "Line 1. The “exclamation mark” at character 6, after “a”, before “equals”.",
    "Written if a != b:",
    "Slipped if a = b:",
    "Spoken if a equals b colon",
  ]
  second: List<Text> = [
    "Line 2. The “exclamation mark” at character 8, after “left paren”, before “c”.",
    "Written go(!c)",
    "Slipped go(c)",
    "Spoken 4 spaces go left paren c right paren",
  ]
  expect tab.texts(css(".slip p")) == first
  for (way, shown) in [
    ("Next", second),
    ("Next", second),
    ("Previous", first),
    ("Previous", first),
  ] {
    button = "{way} slip: exclamation mark left out"
    tab.press_in(button, "enter")
    expect tab.texts(css(".slip[aria-live] p")) == shown and tab.is_focused(button)
  }
}

test "any of hundreds of slips is reached by its number, and new code starts at the first" {
  tab = open_slips(List.filled_by(300, n => "{n};").join("\n"), [clause(";", :silence)])
  for (typed, line) in [("250", 250), ("999", 300)] {
    tab.type("Slip number: semicolon left out", typed)
    tab.press("enter")
    expect tab.texts(css(".place")) == [
      "Line {line}. The “semicolon” at character 4, after “{line - 1}”, at the end of the line.",
    ]
  }

  tab.type("Code to read", ";\n;a")
  settle()
  expect tab.texts(css(".slip p")) == [
    "Line 1. The “semicolon” at character 1, alone on the line.",
    "Written ;",
    "Slipped a blank line",
    "Spoken (nothing is spoken)",
  ]
}

test "the place of lost capitals or indentation is given in words" {
  silent = [indentation(:silence), capitals(:silence)]
  tab = open_slips("if a:\n    userId = MAX\nb", silent)
  expect tab.texts(css(".place")) == [
    "Line 2. At the start of the line, “4 spaces” becomes no indent.",
    "Line 2. The “id” at character 9, after “user”, before “equals”.",
  ]
  for name in ["indentation", "lost capitals"] { tab.click("Next slip: {name}") }
  expect tab.texts(css(".place")) == [
    "Line 3. At the start of the line, no indent becomes “4 spaces”.",
    "Line 2. The “max” at character 14, after “equals”, at the end of the line.",
  ]
}

test "a responsible clause is turned off or edited, the old slips go at once, and the focus stays" {
  tab = open_slips(two_bangs, [clause(";", :silence), clause("!", :silence)])
  if each(true, false) {
    tab.press_in("Turn off clause 2", "enter")
  } else {
    tab.press_in("Edit responsible clause 2", "enter")
    tab.type("What to do", "Shorten")
    tab.press_in("Save clause", "enter")
  }

  expect headings(tab) == ["Still looking for slips."] and tab.is_visible("Slips")
  settle()
  expect headings(tab) == ["No slips are hidden."] and tab.is_visible("Slips (0)")
  expect tab.is_focused(css("#slips"))
    and tab.attribute(css("#slips-total"), "aria-live") == "polite"
}

test "the total doesn't talk over her typing" {
  tab = open_slips(two_bangs, [clause("!", :silence)])
  tab.type("Code to read", "a")
  expect headings(tab) == ["Still looking for slips."]
  expect tab.attribute(css("#slips-total"), "aria-live") == "off"
}

test "when no lines sound alike, she's pointed to the slips" {
  tab = open_with(two_bangs, [clause("!", :silence)])
  tab.press("alt+a")
  tab.press_in("Go to the slips", "enter")
  expect tab.is_focused(css("#slips"))
}

test "on a narrow screen, Alt+S shows the top of the list, and nothing is too wide" {
  tab = open_tab("/")
  tab.resize(340, 700)
  settle()
  tab.press("alt+s")
  expect 0.0 <= tab.bounding_box(css("#slips-total")).y.round() < 700.0
  tab.click("Make it heard: underscore left out")
  settle()
  expect not tab.overflows_horizontally(css("html, dialog, .finding"))
}
