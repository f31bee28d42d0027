import json
import test_tabs { BrowserTab, css, open_blank_tab, open_tab, role, wait }
import ./rules/clauses { Clause, Effect }
import ./rules/rulebook { Rulebook }
import ./voice { Voice }

// Opens the page as someone would find it who had left this code and these clauses there.
pub fn open_with(code: Str, clauses: [Clause]) -> BrowserTab {
  tab = open_blank_tab()
  tab.store(:local, "code", code)
  tab.store(:local, "clauses", json.encode(Rulebook(clauses)))
  tab.visit("/")
  tab
}

// Lets the search for slips finish.
pub fn settle() { wait(1s) }

pub fn open_slips(code: Str, clauses: [Clause]) -> BrowserTab {
  tab = open_with(code, clauses)
  tab.press("alt+s")
  settle()
  tab
}

// Presses these keys in turn, wherever the focus is.
pub fn press_all(tab: BrowserTab, keys: Str) {
  for key in keys.words() { tab.press(key) }
}

pub fn press_all_in(tab: BrowserTab, target: Str, keys: Str) {
  for key in keys.words() { tab.press_in(target, key) }
}

// Fills in the open editor, apart from its conditions. The focus ends on what the clause applies
// to.
pub fn fill_in(tab: BrowserTab, wanted: Clause) {
  require wanted == Clause { target: wanted.target, effect: wanted.effect }

  tab.type("What to do", effect_label(wanted.effect))
  if wanted.effect is :rename(words) { tab.type("Words to say", words.join(" ")) }
  match wanted.target {
    :written(snippets) => tab.type("Which symbols or names", snippets.join(" "))
    :long_strings => tab.type("Applies to", "Long strings")
    else => panic("no test fills in that target yet")
  }
}

table effect_label(effect: Effect) -> Str {
  :rename(_) => "Rename"
  :shorten   => "Shorten"
  :silence   => "Silence"
  :in_full   => "Speak in full"
}

// Fills in a new clause, and waits for its preview.
pub fn start_clause(tab: BrowserTab, wanted: Clause) {
  tab.click("New clause")
  fill_in(tab, wanted)
  wait(1s)
}

// Opens another tab, and clicks these buttons there. If they open the editor, it saves `saved`.
pub fn in_another_tab(buttons: [Text], saved: Clause) -> BrowserTab {
  other = open_tab("/")
  for button in buttons { other.click(button) }
  if other.count(role(:dialog)) == 1 {
    fill_in(other, saved)
    other.click("Save clause")
  }

  other
}

pub fn spoken(tab: BrowserTab) -> List<Text> { tab.texts(css(".spoken")) }

pub fn sentences(tab: BrowserTab) -> List<Text> { tab.texts(css(".clause .sentence")) }

pub fn announced(tab: BrowserTab, news: Str) -> Bool { tab.has_text(css(".toasts"), news) }

pub fn import_file(tab: BrowserTab, text: Str) {
  tab.add_file("mine.json", "application/json", text.bytes)
  tab.type(css("input[type=file]"), "mine.json")
}

pub data FakeVoice { is_there: Bool }

pub FakeVoice is Voice {
  fn start(self, _text: Str) -> Voice.start {
    if @is_there { :started } else { :no_voice }
  }

  fn stop(self) {}
}
