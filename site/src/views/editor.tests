import json
import test_tabs { css, open_tab, role, wait }
import ../helpers {
  announced, fill_in, in_another_tab, open_with, press_all, sentences, spoken, start_clause,
}
import ../rules/helpers as rules { clause, say }
import ../rules/rulebook { Rulebook }

with test_tabs

test "a clause is built with the keyboard alone" {
  tab = open_with("a + b", [])
  tab.press_in("New clause", "enter")
  press_all(tab, "tab a tab tab x enter")
  expect spoken(tab) == ["Line 1: x plus b."]
  expect announced(tab, "Clause 1 added.") and tab.is_focused("New clause")
}

test "every condition in the form reaches the clause" {
  tab = open_with("  'a.1 b.1 a.b' a.1\n'a.1'", [])
  tab.click("New clause")
  tab.type("Which symbols or names", ".")
  tab.type("Words to say", "Point")
  tab.type("What comes before is", "Certain symbols or names")
  tab.type("Symbols or names before", "a")
  tab.type("What comes after is", "A number")
  tab.type("The line's indentation is", "At least so many columns")
  tab.type("Columns", "2")
  tab.type("Quotes", "Inside quotes")
  tab.click("Save clause")
  expect spoken(tab) == [
    "Line 1: 2 spaces single quote a point 1 b dot 1 a dot b single quote a dot 1.",
    "Line 2: no indent single quote a dot 1 single quote.",
  ]
}

test "she's warned of what a clause would hide before she saves it" {
  tab = open_with("ok\n!ok", [clause("!", say("not"))])
  tab.click("Edit clause 1")
  tab.type("What to do", "Silence")
  wait(1s)
  expect tab.texts(css(".preview p")) == [
    "Lines 1 and 2 would start to sound alike.",
    "Silence exclamation mark.",
    "Applies 1 time and saves 2 words.",
    "Line 2 would be: ok.",
    "In all: 2 words saved, 2 spoken. 1 set of lines sounds alike.",
    "It would start to hide 1 slip, of exclamation mark left out.",
  ]
  (button, kept) = each(
    ("Cancel", "1. Say “not” for exclamation mark."),
    ("Save clause", "1. Silence exclamation mark."),
  )
  tab.click(button)
  expect sentences(tab) == [kept]
}

test "the preview waits for a whole clause, and counts the sets and kinds past the third" {
  tab = open_with("a\n!a\nb\n!b\nc\n!c\nd\n!d\ne\n!e\n(x);", [])
  tab.click("New clause")
  expect tab.texts(css(".preview p"))
    == ["Once the clause is filled in, this says what it would do."]
  fill_in(tab, clause("! ( ) ;", :silence))
  wait(1s)
  expect tab.texts(css(".preview .caution")) == [
    "Lines 1 and 2 would start to sound alike.",
    "Lines 3 and 4 would start to sound alike.",
    "Lines 5 and 6 would start to sound alike.",
    "So would 2 more sets.",
    "It would start to hide 10 slips, of exclamation mark left out, left paren left out, left paren swapped for right paren and 3 more kinds.",
  ]
  expect tab.is_visible("In all: 15 words saved, 11 spoken. 5 sets of lines sound alike.")
}

test "she's warned of just the slips that a clause would start to hide" {
  tab = open_with("if a != b:\n    go(!c)", [])
  for (symbol, warning) in [
    ("!", "It would start to hide 2 slips, of exclamation mark left out."),
    (":", "It would start to hide 1 slip, of colon left out."),
    ("?", "It would hide no more slips."),
  ] {
    start_clause(tab, clause(symbol, :silence))
    expect tab.texts(css("#slip-preview p")) == [warning]
    tab.click("Save clause")
  }
}

test "the warning about slips goes as soon as it's out of date" {
  tab = open_with("!a", [clause("!", say("not"))])
  tab.click("Edit clause 1")
  tab.type("What to do", "Silence")
  wait(1s)
  expect tab.count(css("#slip-preview .caution")) == 1
  if each(true, false) {
    tab.type("What to do", "Shorten")
  } else {
    tab.store(:local, "clauses", json.encode(Rulebook([clause("!", :silence)])))
  }

  expect tab.count(css("#slip-preview p")) == 0
  wait(1s)
  expect tab.texts(css("#slip-preview p")) == ["It would hide no more slips."]
}

test "the forecast follows another tab's clauses, and leaves her typing and the focus alone" {
  set_time_limit(120s)
  tab = open_with("a == b;\na != b;", [])
  start_clause(tab, clause("!=", :silence))
  alone = "In all: 3 words saved, 8 spoken. No lines sound alike."
  expect tab.is_visible(alone)

  other = in_another_tab(["New clause"], clause("==", :silence))
  wait(1s)
  expect tab.is_visible("Lines 1 and 2 would start to sound alike.")
  expect tab.is_visible("In all: 5 words saved, 6 spoken. 1 set of lines sounds alike.")

  other.click("Use clause 1")
  wait(1s)
  expect tab.is_visible(alone) and not tab.is_visible("Lines 1 and 2 would start to sound alike.")
  expect tab.value("Which symbols or names") == "!=" and tab.value("What to do") == "silence"
  expect tab.is_focused("Which symbols or names")
}

test "whatever another tab does, the forecast catches up with that of an editor opened afresh" {
  set_time_limit(5m)
  tab = open_with("a == b;\na != b;", [clause("==", :silence), clause("!=", say("isn't"))])
  tab.click(each("New clause", "Edit clause 2"))
  fill_in(tab, clause("!=", :silence))
  wait(1s)

  buttons: List<Text> = each(
    ["Use clause 1"],
    ["Use clause 2"],
    ["Delete clause 1"],
    ["Delete clause 2"],
    ["Edit clause 1"],
    ["New clause"],
    ["Restore starters", "Replace"],
  )
  _ = in_another_tab(buttons, clause(";", :silence))
  wait(2s)
  (heading, caught_up) = (tab.texts(css("#editor-heading"))[0], tab.texts(css(".preview p")))
  for label in ["Cancel", heading] { tab.click(label) }
  fill_in(tab, clause("!=", :silence))
  wait(2s)
  expect caught_up == tab.texts(css(".preview p"))
}

test "a half-filled form isn't saved, and the focus goes to what's missing" {
  tab = open_with("a", [])
  tab.click("New clause")
  tab.click("Save clause")
  expect tab.is_focused("Which symbols or names")
  tab.type("Which symbols or names", "a")
  tab.click("Save clause")
  expect tab.is_focused("Words to say")
  expect tab.texts(css("form [role=alert]")) == [Problem.words.message]
}

test "Escape asks before it discards what she has typed" {
  tab = open_with("a", [])
  tab.click("New clause")
  tab.type("Words to say", "half")
  tab.press("escape")
  tab.click("Keep editing")
  expect tab.value("Words to say") == "half"
  tab.press("escape")
  tab.click("Discard")
  tab.click("New clause")
  expect tab.value("Words to say") == ""
  tab.press("escape")
  expect tab.count(role(:dialog)) == 0 and sentences(tab).is_empty()
}

test "an edit isn't lost if another tab deletes the clause meanwhile" {
  tab = open_with("a", [clause("a", say("one"))])
  tab.click("Edit clause 1")
  tab.type("Words to say", "two")
  open_tab("/").click("Delete clause 1")
  tab.click("Save clause")
  expect sentences(tab) == ["1. Say “two” for “a”."]
}

test "saving doesn't erase a clause that another tab has made meanwhile" {
  tab = open_with("a", [clause("a", say("one"))])
  tab.click("Edit clause 1")
  tab.type("Words to say", "two")
  _ = in_another_tab(["Delete clause 1", "New clause"], clause(";", say("stop")))
  tab.click("Save clause")
  expect sentences(tab) == ["1. Say “stop” for semicolon.", "2. Say “two” for “a”."]
}

test "whatever another tab does meanwhile, an edit replaces only the clause that she opened" {
  set_time_limit(120s)
  tab = open_with("a", [clause("a", say("one"))])
  tab.click("Edit clause 1")
  buttons: List<Text> = each(
    ["Restore starters", "Replace"],
    ["Use clause 1"],
    ["Edit clause 1"],
    ["New clause"],
    ["Delete all", "Delete"],
  )
  other = in_another_tab(buttons, clause(";", say("stop")))

  var expected = sentences(other).map(sentence => sentence.replace("“one”", "“number two”"))
  if expected == sentences(other) {
    expected.push("{expected.size + 1}. Say “number two” for “a”.")
  }

  tab.type("Words to say", "number two")
  wait(1s)
  is_on = buttons != ["Use clause 1"]
  expect tab.has_text(css(".preview"), "This clause is turned off.") == not is_on
  tab.click("Save clause")
  expect sentences(tab) == expected and tab.is_checked("Use clause 1") == is_on
}
