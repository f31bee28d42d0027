import random
import test_tabs { BrowserTab, css, wait }
import ../helpers { FakeVoice, announced, open_with, press_all, press_all_in, spoken }
import ../rules/helpers as rules { clause, say }
import ../voice { Voice }

with test_tabs

test "the arrows walk through a line's pieces, and each says why it sounds as it does" {
  tab = open_with("x\n; => 'a'", [clause("=>", say("to")), clause(";", :silence)])
  tab.press_in("Spoken lines", "down")
  var said = List<Text>()
  for _ in 0..4 {
    tab.press("right")
    said += tab.texts(css("#piece"))
  }

  expect said == [
    "“semicolon” is silenced by clause 2.",
    "“equals greater than” is spoken as “to” by clause 1.",
    "“single quote” is spoken in full, since no clause covers it.",
    "“a”, inside quotes, is spoken in full, since no clause covers it.",
  ]
}

test "Enter starts a clause for the piece, and later edits that clause" {
  tab = open_with("a*b", [clause(";", :silence)])
  press_all_in(tab, "Spoken lines", "right right enter")
  tab.type("Words to say", "times")
  tab.press("enter")
  expect spoken(tab) == ["Line 1: a times b."] and tab.is_focused("Spoken lines")
  tab.press("enter")
  expect tab.texts(css("#editor-heading")) == ["Edit clause 2"]
}

test "the arrows stop on a return to the margin, and Enter starts a clause for indentation" {
  tab = open_with("  a\nB", [])
  press_all_in(tab, "Spoken lines", "down right right left")
  expect tab.texts(css("#line-1 .piece code")) == ["⇤", "⇧", "B"]
  expect tab.texts(css("#piece")) == ["“no indent” is spoken in full, since no clause covers it."]
  tab.press("enter")
  tab.type("What to do", "Shorten")
  tab.press_in("Save clause", "enter")
  expect spoken(tab) == ["Line 1: 2 a.", "Line 2: 0 cap b."]
}

test "a click picks a piece" {
  tab = open_with("a\nb;", [clause(";", :silence)])
  tab.click(css(".piece.is-silent"))
  tab.click("New clause for this")
  expect tab.value("Which symbols or names") == ";"
}

test "End reaches the last of many lines, and the cursor stays in code that shrinks" {
  tab = open_with(List.filled_by(300, n => "x + {n}").join("\n"), [])
  press_all_in(tab, "Spoken lines", "end left")
  current = css("[aria-selected=true] .spoken")
  expect tab.texts(current) == ["Line 300: x plus 299."]
  expect tab.attribute("Spoken lines", "aria-activedescendant") == "line-299"
  tab.type("Code to read", "a\nb")
  expect tab.texts(current) == ["Line 2: b."] and tab.count(css("#piece span")) == 0
}

test "her line is still there when she comes back from the sound-alikes" {
  tab = open_with(List.filled_by(300, n => "x + {n}").join("\n"), [])
  press_all(tab, "alt+r end alt+a alt+r")
  expect tab.texts(css("[aria-selected=true] .spoken")) == ["Line 300: x plus 299."]
}

fn expect_cursor_in_view(tab: BrowserTab) {
  cursor = if tab.count(css("#piece span")) == 1 {
    ".is-current"
  } else {
    ".line[aria-selected=true]"
  }

  (list, box) = (tab.bounding_box("Spoken lines"), tab.bounding_box(css(cursor)))
  in_view = min(list.y + list.height, box.y + box.height) - max(list.y, box.y)
  expect in_view >= 40.0
}

test "after any key, her line or piece is in view, wherever the list was scrolled to" {
  set_time_limit(120s)
  lines = List.filled_by(200, n => "f({n});".repeat(if n % 199 == 0 { 55 } else { 1 }))
  tab = open_with(lines.join("\n"), [])
  tab.press("alt+r")
  moves = [
    "home", "end", "up", "down", "left", "right", "enter escape", "alt+a alt+r", "shift+tab tab",
  ]
  var dice = random.new(u64(each(0..3)))
  for _ in 0..15 {
    if dice.below(3) == 0 {
      tab.scroll_by("Spoken lines", 0, [-4000.0, 4000.0][dice.below(2)])
    }

    press_all(tab, moves[dice.below(moves.size)])
    expect_cursor_in_view(tab)
  }
}

test "a click picks the line that's under it, however far that is from the cursor" {
  tab = open_with(List.filled_by(300, n => "x + {n}").join("\n"), [])
  tab.scroll_by("Spoken lines", 0, 100_000)
  tab.click(css("#line-298"))
  expect tab.texts(css("[aria-selected=true] .spoken")) == ["Line 299: x plus 298."]
}

test "a very long line is read whole, and drawn where the cursor is" {
  tab = open_with("{"a;".repeat(5000)}z", [clause(";", :silence)])
  expect spoken(tab) == ["Line 1: {"a ".repeat(5000)}z."] and tab.count(css(".piece")) == 300
  tab.press_in("Spoken lines", "left")
  expect tab.texts(css(".is-current .words")) == ["z"]
}

test "Space plays the line by the clauses, and Shift+Space in full"
    with Voice = FakeVoice { is_there: true } {
  tab = open_with("a\nb;\n;", [clause(";", :silence)])
  press_all_in(tab, "Spoken lines", "down space shift+space down space")
  expect Voice.start.calls.map(call => call.args.text) == ["b", "b semicolon"]
  expect announced(tab, "Nothing is spoken for this line.")
  tab.press("escape")
  expect Voice.stop.calls.size == 4
}

test "she's told if the browser has no voice" with Voice = FakeVoice { is_there: false } {
  tab = open_with("a", [])
  tab.click("Play line 1")
  expect announced(tab, "This browser has no voice to play it with.")
}

test "Escape stops a line that its button played" with Voice = FakeVoice { is_there: true } {
  tab = open_with("a", [])
  tab.press_in("Play line 1", "enter")
  tab.press("escape")
  expect Voice.stop.calls.size == 2
}

// A test's browser has no voices, so a line that isn't stopped waits for some, and then says so.
test "however a line is played, Escape stops it, even before it starts" {
  tab = open_with("a", [])
  tab.press_in(each("Spoken lines", "Play line 1", "Play it in full"), "space")
  tab.press("escape")
  wait(1s)
  expect tab.count(css(".toast")) == 0
}
