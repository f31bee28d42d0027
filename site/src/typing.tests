// The page reads all of the code again after every key.
import test_tabs { BrowserTab, becomes_true, css }
import ./helpers { open_slips, open_with, settle, spoken }
import ./rules/examples { Example, starter_clauses }
import ./rules/helpers as rules { indentation, long_strings }

with test_tabs

fn expect_counts(tab: BrowserTab, saved: Str, spoken_count: Int) {
  expect tab.texts(css(".totals .saved")) == ["{saved} saved"]
  expect tab.has_text(css(".totals .counts"), "and {spoken_count} with your clauses.")
}

test "all the slips are found in 11,000 lines" {
  set_time_limit(300s)
  code = "{Example.javascript.code}\n".repeat(1000)
  expect code.lines().size == 11_000
  tab = open_slips(code, starter_clauses().clauses)
  expect becomes_true(1m, () => tab.texts(css("#slips-total")) != ["Still looking for slips."])
  expect tab.texts(css("#slips-total")) == ["45,000 hidden slips, of 9 kinds."]
}

test "a backtick that's typed on one line changes how the next is read" {
  tab = open_with("a\n(b)\nc`", starter_clauses().clauses)
  expect spoken(tab)[1] == "Line 2: b."
  expect_counts(tab, "4 words", 4)
  tab.type("Code to read", "`a\n(b)\nc`")
  expect spoken(tab)[1] == "Line 2: left paren b right paren."
  expect_counts(tab, "0 words", 9)
}

test "deleting a space of indentation changes the line after an empty one" {
  tab = open_with("a\n  b\n\n  c", starter_clauses().clauses)
  expect spoken(tab)[3] == "Line 4: c."
  expect_counts(tab, "2 words", 5)
  tab.type("Code to read", "a\n b\n\n  c")
  expect spoken(tab)[1] == "Line 2: space b." and spoken(tab)[3] == "Line 4: 2 spaces c."
  expect_counts(tab, "0 words", 6)
}

test "indenting a line gives the one after an empty line “no indent”" {
  tab = open_with("a\nb\n\nc", starter_clauses().clauses)
  expect_counts(tab, "0 words", 3)
  tab.type("Code to read", "a\n b\n\nc")
  expect spoken(tab)[3] == "Line 4: no indent c."
  expect_counts(tab, "0 words", 6)
}

test "typing a fourth word makes a string long, and the blank before it goes too" {
  tab = open_with(`"one two three, "`, [long_strings(:shorten)])
  expect spoken(tab) == ["Line 1: double quote one two three comma space double quote."]
  expect_counts(tab, "0 words", 9)
  tab.type("Code to read", `"one two three, x"`)
  expect spoken(tab) == ["Line 1: double quote one two three comma more double quote."]
  expect_counts(tab, "1 word", 9)
}

// A copy would be made again after every key. It takes room as well as time, and room can be
// measured without a clock. Each of these blanks is a word, so copies would take 400 KB.
test "the words that no clause changes aren't copied, so they take no more room than silence" {
  set_time_limit(120s)
  tab = open_slips("{" \t".repeat(2000)}a\n".repeat(25), [indentation(:silence)])
  expect_counts(tab, "100,000 words", 25)
  when_silenced = tab.memory()
  tab.click("Use clause 1")
  settle()
  expect tab.texts(css(".totals .saved")) == ["0 words saved"]
  expect tab.memory() - when_silenced < 200_000
}
