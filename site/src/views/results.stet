// The tabs that hold the results.
import widgets/tabs
import ../rules/hidden { total }
import ../search
import ../workspace
import ./alikes { Alikes }
import ./reader { Reader }
import ./report_panel { ReportPanel }
import ./slip_list { SlipList }
import ./wordiest { Wordiest }

pub table Tab | label: Str {
  reading     | "Reading"
  alikes      | "Sound-alikes"
  slips       | "Slips"
  wordiest    | "Wordiest"
  report      | "Report"
}

var selected = Tab.reading

// Selects a tab, and puts the focus where she'd start to read it.
pub fn go_to(tab: Tab) {
  @selected = tab
  Window.focus(tab.name)

  // The browser would show the middle of a list that's taller than the window.
  if tab == :slips { Window.scroll_into_view("slips-total") }
}

pub view Results() {
  <section class="stack" aria-labelledby="results-heading">
    <h2 id="results-heading" class="sr-only">"Results"</h2>
    <tabs.Tabs
      id="results"
      aria-label="Results"
      items={Tab.all}
      selected={@selected}
      on.select={@selected = value}
    >
      view label(tab) {
        {tab.label}
        if tab == :alikes { " ({workspace.outcome.clashes.size})" }
        if tab == :slips and search.groups is some(groups) { " ({total(groups).with_commas()})" }
      }
    </tabs.Tabs>
    <tabs.Panel id="results">
      match @selected {
        :reading => <Reader/>
        :alikes => <Alikes/>
        :slips => <SlipList/>
        :wordiest => <Wordiest/>
        :report => <ReportPanel/>
      }
    </tabs.Panel>
  </section>
}
