// A table of the punctuation that takes the most words.
import fields
import extra/data_table
import ../rules/draft { Draft }
import ../rules/sentences { target_phrase }
import ../rules/tally { Tally, wordiest }
import ../workspace
import ./editor

pub data Row { rank: Int, name: Text, times: Int, words: Int }
pub Row is fields.Fields

pub view Wordiest() {
  live tallies = wordiest(workspace.outcome.readings)
  live rows = List.filled_by(@tallies.size, rank => row_for(rank, @tallies[rank]))
  live columns = [
    data_table.column("name", "What"),
    data_table.column("times", "Times spoken", numeric: true),
    data_table.column("words", "Words", numeric: true),
    data_table.actions_column("New clause", width: 150),
  ]
  live table = data_table.table(@rows, row => row.name, @columns)

  <div id="wordiest" class="stack" role="group" aria-label="Where the words go" tabindex="-1">
    <p class="muted">
      "This is the punctuation that's still spoken. A clause for what takes the most words can save the most."
    </p>
    <data_table.Table table={@table} label="Wordiest punctuation" empty="No punctuation is spoken.">
      view cell(row, field) {
        if field == "actions" {
          <button
            class="small"
            aria-label="New clause for {row.name}"
            on.click={editor.open(Draft.about(@tallies[row.rank].target))}
          >
            "New clause"
          </button>
        } else {
          {@table.cell_text(row, field)}
        }
      }
    </data_table.Table>
    if @table.page_count > 1 { <data_table.Footer table={@table}/> }
  </div>
}

fn row_for(rank: Int, tally: Tally) -> Row {
  Row { rank, name: target_phrase(tally.target), times: tally.times, words: tally.words }
}
