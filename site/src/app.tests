import random
import test_tabs { css, open_tab }
import ./helpers { announced, open_with, press_all, sentences, settle, spoken, start_clause }
import ./rules/examples { Example }
import ./rules/helpers as rules { clause, say }

with test_tabs

test "pasted code is turned into words, and the words saved are counted" {
  tab = open_tab("/")
  tab.type("Code to read", "f(a <= b);\n\nx = [];")
  expect spoken(tab) == [
    "Line 1: f a at most b.",
    "Line 2: (nothing is spoken).",
    "Line 3: x equals left bracket right bracket.",
  ]
  expect tab.texts(css(".totals p")) == [
    "7 words saved",
    "No lines sound alike",
    "18 words in full, and 11 with your clauses. That's 38% less to listen to.",
  ]
}

test "the README's example runs as shown" {
  tab = open_tab("/")
  tab.click("Delete all")
  tab.type("Code to read", "if (ready) go();\nif (!ready) go();")
  start_clause(tab, clause("( ) ; !", :silence))
  tab.click("Save clause")
  expect announced(tab, "Clause 1 added. 20 words saved, 6 spoken. 1 set of lines sounds alike.")
  expect spoken(tab) == ["Line 1: if ready go.", "Line 2: if ready go."]
  tab.press("alt+a")
  expect tab.texts(css(".finding h3, .difference, .cause")) == [
    "Lines 1 and 2 sound alike",
    "Line 2 has “exclamation mark” where line 1 has nothing.",
    "1. Silence left paren, right paren, semicolon or exclamation mark.",
  ]
  tab.click("Tell lines 1 and 2 apart")
  expect tab.texts(css(".repair"))[0]
    == "Add a clause: Speak exclamation mark in full. Costs 2 words"
  press_all(tab, "enter alt+r")
  expect spoken(tab)[1] == "Line 2: if exclamation mark ready go."
  expect tab.is_visible("No lines sound alike")
}

test "the page opens with the seven starters" {
  tab = open_tab("/")
  settle()
  tab.press("alt+t")
  expect sentences(tab).size == 7
  expect announced(tab, "56 words saved, 69 spoken. 2 sets of lines sound alike. 45 hidden slips")
}

test "the page's first example ends at the margin" {
  tab = open_tab("/")
  tab.press_in("Spoken lines", "end")
  expect tab.texts(css("#line-10 .spoken")) == ["Line 11: no indent brace."]
  expect tab.texts(css(".totals p")) == [
    "56 words saved",
    "2 sets of lines sound alike",
    "125 words in full, and 69 with your clauses. That's 44% less to listen to.",
  ]
}

test "clauses that make the code longer are said to add words" {
  tab = open_with("a = b", [clause("=", say("is set to"))])
  expect tab.texts(css(".saved, .counts"))
    == ["2 words added", "3 words in full, and 5 with your clauses. That's 66% more to listen to."]
}

test "the code is still there after a reload, even if there's none" {
  tab = open_tab("/")
  code = each("a + b", "")
  tab.type("Code to read", code)
  tab.reload()
  expect tab.value("Code to read") == code
  expect tab.count(css("p.empty")) == if code.is_empty() { 1 } else { 0 }
}

test "a reload doesn't replace her code with another tab's" {
  tab = open_tab("/")
  tab.type("Code to read", "mine")
  open_tab("/").type("Code to read", "other")
  tab.reload()
  expect tab.value("Code to read") == "mine"
}

test "in any order of edits and reloads, each tab keeps its code, and a new one gets the latest" {
  set_time_limit(120s)
  tabs = [open_with("first", []), open_tab("/")]
  var dice = random.new(u64(each(0..4))), codes: List<Text> = ["first", "first"], latest = 0
  for step in 0..6 {
    at = dice.below(2)
    if dice.below(2) == 0 {
      tabs[at].reload()
    } else {
      codes[at] = "code {step}"
      tabs[at].type("Code to read", codes[at])
      latest = at
    }

    expect tabs.map(tab => tab.value("Code to read")) == codes
  }

  expect open_tab("/").value("Code to read") == codes[latest]
}

test "code that can't be saved is still read, with a warning" {
  tab = open_tab("/")
  tab.set_storage_full(true)
  tab.type("Code to read", "a")
  expect tab.is_visible("This browser couldn't save the code, so a reload will lose it.")
  expect spoken(tab) == ["Line 1: a."]
}

test "every example has lines that sound alike" {
  (example, twins) =
    each((Example.javascript, "6 4 10 9"), (Example.python, "8 6 11 10"), (Example.rust, "6 4"))
  tab = open_tab("/")
  tab.click("Load an example")
  tab.click(example.label)
  expect tab.texts(css(".twin")).join(" ").replace("Sounds like line ", "") == twins
}

test "an example replaces her own code only if she agrees" {
  tab = open_with("mine", [])
  tab.click("Load an example")
  tab.click("Rust")
  (answer, code) = each(("Cancel", "mine"), ("Replace", Example.rust.code))
  tab.click(answer)
  expect tab.value("Code to read") == code
}

test "nothing panics, whatever is pressed" {
  set_time_limit(120s)
  open_tab("/").run_random_steps(150)
}

test "every tab fits a narrow window, even with a very long name" {
  name = "abc".repeat(60)
  tab = open_with("{name};\n{name}", [clause(";", :silence), clause(name, say(name))])
  tab.resize(340, 700)
  settle()
  for label in ["Reading", "Sound-alikes (1)", "Slips (1)", "Wordiest", "Report"] {
    tab.click(label)
    expect not tab.overflows_horizontally(css("html"))
  }
}

test "the bar and the words under the code agree with the text" {
  tab = open_with(" aB;", [clause(";", :silence)])
  expect tab.texts(css(".piece code")) == ["·", "a", "⇧", "B", ";"]
  expect tab.texts(css(".piece:not(.is-silent) .words")) == ["space", "a", "cap", "b"]
  expect tab.attribute(css(".totals .bar div"), "style") == "width: 20%;"
}
