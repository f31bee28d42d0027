import json
import test_tabs { BrowserTab, css, open_blank_tab, wait }
import ./rules/clauses { Clause }
import ./rules/rulebook { Rulebook }
import ./voice { Voice }

// Opens the page as someone would find it who had left this code and these clauses there.
pub fn open_with(code: Str, clauses: [Clause]) -> BrowserTab {
  tab = open_blank_tab()
  tab.store(:local, "code", code)
  tab.store(:local, "clauses", json.encode(Rulebook(clauses)))
  tab.visit("/")
  tab
}

// Lets the search for slips finish.
pub fn settle() { wait(1s) }

pub fn spoken(tab: BrowserTab) -> List<Text> { tab.texts(css(".spoken")) }

pub fn sentences(tab: BrowserTab) -> List<Text> { tab.texts(css(".clause .sentence")) }

pub fn announced(tab: BrowserTab, news: Str) -> Bool { tab.has_text(css(".toasts"), news) }

pub fn import_file(tab: BrowserTab, text: Str) {
  tab.add_file("mine.json", "application/json", text.bytes)
  tab.type(css("input[type=file]"), "mine.json")
}

pub data FakeVoice { is_there: Bool }

pub FakeVoice is Voice {
  fn start(self, _text: Str) -> Voice.start {
    if @is_there { :started } else { :no_voice }
  }

  fn stop(self) {}
}
