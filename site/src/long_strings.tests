// Follows a clause for long strings through the page. rules/tails.tests has what it does to the
// words.
import test_tabs { css }
import ./helpers {
  announced, import_file, open_with, press_all, press_all_in, sentences, settle, spoken,
  start_clause,
}
import ./rules/helpers as rules { long_strings }

with test_tabs

const silence_sentence = "Silence long strings after three words."

test "the clause is built with the keyboard alone, counted and undone" {
  tab = open_with(`log("could not open the file for writing");`, [])
  press_all(tab, "alt+n end tab down down")
  tab.press_in("Save clause", "enter")
  expect announced(tab, "Clause 1 added. 4 words saved, 13 spoken.")
  expect sentences(tab) == ["1. {silence_sentence}"]
  expect tab.texts(css(".usage")) == ["Applies 1 time and saves 4 words."]
  expect spoken(tab)
    == ["Line 1: log left paren double quote could not open double quote right paren semicolon."]
  tab.press("ctrl+z")
  expect announced(tab, "Undone: Clause 1 added. 0 words saved, 17 spoken.")
}

test "the editor and the help say what counts as long" {
  tab = open_with("\"one two three\"", [])
  start_clause(tab, long_strings(:shorten))
  expect tab.attribute("Applies to", "aria-describedby") == "target-hint"
  expect tab.has_text(css("#target-hint"), "more than three words")
  expect tab.has_text(css("#effect-hint"), "“more” for a long string")
  expect tab.is_visible("Applies nowhere in this code.")
  tab.click("Cancel")
  tab.click("Help")
  expect tab.has_text(css("dialog"), "A string is long if it has more than three words")
}

test "the editor and the help say that backticks across lines are spared, and warn of other quotes" {
  tab = open_with("```\nif user.admin and count > limit:\n```", [])
  start_clause(tab, long_strings(:silence))
  expect tab.is_visible("Applies nowhere in this code.")
  expect tab.is_visible("In all: 0 words saved, 18 spoken. No lines sound alike.")
  hint = tab.texts(css("#target-hint"))[0]
  tab.click("Cancel")
  tab.click("Help")
  for text in [hint, tab.texts(css("dialog"))[0]] {
    expect text.contains("never applies between backticks")
    expect text.contains("that open on one line and close on another")
    expect text.contains("For every other clause, that text is still inside quotes.")
    expect text.contains("a wrong guess at other quotes can skip ordinary words")
  }
}

test "the lines that it makes alike are foreseen, blamed on it and repaired" {
  set_time_limit(120s)
  tab = open_with("\"the file was saved\"\n\"the file was deleted\"", [])
  start_clause(tab, long_strings(:silence))
  expect tab.texts(css(".preview .caution")) == ["Lines 1 and 2 would start to sound alike."]
  tab.click("Save clause")
  expect announced(tab, "2 words saved, 14 spoken. 1 set of lines sounds alike.")
  tab.click("Sound-alikes (1)")
  expect tab.texts(css(".difference, .cause"))
    == ["Line 1 has “saved”, but line 2 has “deleted”.", "1. {silence_sentence}"]
  tab.click("Tell lines 1 and 2 apart")
  expect tab.texts(css(".repair")) == ["Turn off clause 1: {silence_sentence} Costs 2 words"]
  tab.press("enter")
  expect announced(tab, "0 words saved, 16 spoken. No lines sound alike.")
}

test "its counts and slips are the same after a reload, and after an export and an import" {
  set_time_limit(120s)
  tab = open_with(`"we could not Find it"`, [])
  start_clause(tab, long_strings(:silence))
  tab.click("Save clause")
  match each("saved", "reloaded", "imported") {
    "reloaded" => tab.reload()
    "imported" => {
      for button in ["Export", "Delete all", "Delete"] { tab.click(button) }
      expect sentences(tab).is_empty()
      import_file(tab, tab.downloads()[0].text())
    }
    else => {}
  }

  settle()
  tab.press("alt+t")
  expect announced(tab, "3 words saved, 7 spoken. No lines sound alike. 1 hidden slip, of 1 kind.")
  tab.click("Slips (1)")
  expect tab.texts(css(".finding h3, .cause")) == ["Lost capitals: 1 slip", "1. {silence_sentence}"]
  expect tab.texts(css(".source")) == [`"we could not Find it"`, `"we could not find it"`]
}

test "the skipped words are one piece of the reading, which leads to a clause for long strings" {
  tab = open_with("'a b c d e'", [long_strings(:shorten)])
  press_all_in(tab, "Spoken lines", "left left")
  expect tab.texts(css("#piece")) == ["“d e”, inside quotes, is spoken as “more” by clause 1."]
  tab.click("New clause for this")
  expect tab.value("Applies to") == "long_strings"
}
