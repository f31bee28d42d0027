import test_tabs { BrowserTab, css, open_tab }
import ../helpers { open_with }
import ../rules/blame { responsible }
import ../rules/clauses { Clause }
import ../rules/generated
import ../rules/helpers as rules { clause, numbers_in, read_all }
import ../rules/model
import ../rules/sentences { no_clause_sentence }

with test_tabs

test "lines that sound alike are listed with their difference and the clauses responsible" {
  tab = open_tab("/")
  tab.press_in("Reading", "right")
  expect tab.texts(css(".finding h3, .heard")) == [
    "Lines 4 and 6 sound alike",
    "4 spaces cost equals base plus wrap asterisk rate",
    "Lines 9 and 10 sound alike",
    "notify user id",
  ]
  expect tab.texts(css(".difference, .cause")) == [
    "Line 4 has “left paren” and “right paren” where line 6 has nothing.",
    "2. Silence left paren or right paren, outside quotes.",
    "Line 9 has “cap id”, but line 10 has “underscore id”.",
    "5. Silence capitals.",
    "6. Silence underscore, after a name, before a name.",
  ]
  expect tab.texts(css(".finding mark")).join("") == "()Id_id"
}

test "turning off the responsible clause mends the finding, and the focus isn't lost" {
  tab = open_with("}\n\n}", [clause(";", :silence), clause("}", :silence)])
  tab.click("Sound-alikes (1)")
  expect tab.texts(css(".written")) == ["Line 1 }", "Line 2 a blank line"]
  tab.press_in("Repeated on 1 more line", "enter")
  expect tab.texts(css("details p")) == ["Line 3"]
  tab.press_in("Turn off clause 2", "enter")
  expect tab.is_visible("Sound-alikes (0)") and tab.is_focused(css("#alikes"))
}

test "lines that sound alike by themselves are reported too" {
  tab = open_with("rm -rf /tmp\nrm -rf / tmp", [])
  tab.click("Sound-alikes (1)")
  expect tab.texts(css(".difference, .cause"))
    == ["Line 2 has a space where line 1 has nothing.", no_clause_sentence]
}

test "every finding can be reached, even when the last page goes" {
  tab = open_with(List.filled_by(11, n => "{n}\n{n};").join("\n"), [clause(";", :silence)])
  tab.click("Sound-alikes (11)")
  expect tab.count(css(".finding")) == 10
  tab.click("Next page")
  expect tab.texts(css(".finding h3")) == ["Lines 21 and 22 sound alike"]
  tab.type("Code to read", "a\na;")
  expect tab.texts(css(".finding h3")) == ["Lines 1 and 2 sound alike"]
}

test "the responsible clause can be narrowed from its finding" {
  tab = open_with("'a,b'\n'a b'", [clause(";", :silence), clause(",", :silence)])
  tab.click("Sound-alikes (1)")
  tab.press_in("Edit responsible clause 2", "enter")
  tab.type("Quotes", "Outside quotes")
  tab.press_in("Save clause", "enter")
  expect tab.is_visible("Sound-alikes (0)") and tab.is_focused(css("#alikes"))
}

test "each of three spellings is explained, by a clause that has been renumbered" {
  tab = open_with("a\n!a\na?", [clause(";", :silence), clause("! ?", :silence)])
  tab.click("Delete clause 1")
  tab.click("Sound-alikes (1)")
  expect tab.texts(css(".finding h3, .difference")) == [
    "Lines 1, 2 and 3 sound alike",
    "Line 2 has “exclamation mark” where line 1 has nothing.",
    "Line 3 has “question mark” where line 1 has nothing.",
  ]
  tab.press_in("Turn off clause 1", "enter")
  expect tab.is_visible("Sound-alikes (0)")
}

// Pages through the tab, and compares each card with what the plain reader finds.
fn expect_every_set(code: Str, clauses: [Clause]) {
  (sets, readings) = (model.sound_alikes(code, clauses), read_all(code, clauses))
  tab = open_with(code, clauses)
  tab.click("Sound-alikes ({sets.size})")
  for page, shown in sets.chunks(10).list() {
    if page > 0 { tab.press_in("Next page", "enter") }
    expect tab.count(css(".finding")) == shown.size
    for at, set in shown {
      card = ".finding:nth-of-type({at + 1})"
      expect_lines(tab, card, set)
      lines = set.flat_map(written => written.numbers.map(number => number - 1))
      expect tab.texts(css("{card} .cause")).flat_map(cause => numbers_in(cause.cut('.').0))
        == responsible(lines, readings).map(position => position + 1)
    }
  }

  tab.close()
}

fn expect_lines(tab: BrowserTab, card: Str, set: [model.Written]) {
  expect tab.texts(css("{card} h3")).flat_map(numbers_in) == set.map(written => written.numbers[0])
  expect tab.count(css("{card} .difference")) == set.size - 1

  // `texts` gives each run of blanks as one space, and takes a byte order mark for a blank.
  expect tab.texts(css("{card} .written")) == set.map(written => {
    text = if written.text.is_empty() { "a blank line" } else { written.text }
    "Line {written.numbers[0]} {text}".replace("\u{feff}", " ").words().list().join(" ")
  })

  for at, written in set.filter(it => it.numbers.size > 1) {
    repeats = "{card} details:nth-of-type({at + 1})"
    tab.press_in(css("{repeats} summary"), "enter")
    expect tab.texts(css("{repeats} p")).flat_map(numbers_in) == written.numbers[1..]
  }
}

test "each set of generated code is shown, with all its lines and clauses" {
  set_time_limit(5m)
  for seed in 0..20 {
    (code, clauses) = generated.sample(u64(seed))
    expect_every_set(code, clauses)
  }
}

test "nothing is cut off from many sets, many spellings or many repeats" {
  set_time_limit(120s)
  lines = each(
    List.filled_by(20, n => "{n}\n{n};"),
    List.filled_by(21, n => "{n}\n{n};"),
    List.filled_by(30, n => "a{";".repeat(n)}"),
    List.filled_by(300, n => "a{";".repeat(n % 2)}"),
  )
  expect_every_set(lines.join("\n"), [clause(";", :silence)])
}
