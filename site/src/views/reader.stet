// The code as it would be spoken, a line at a time.
import ../rules/reading { Reading }
import ../rules/sentences { wording }
import ../workspace
import ./gloss { Gloss }

pub view Reader() {
  live twins = workspace.outcome.twins()

  if workspace.sample.is_empty() {
    <p class="empty">
      "Paste some code, or load an example, to get the words that would be spoken."
    </p>
    return
  }

  <ol id="lines" aria-label="Spoken lines">
    for at, reading in workspace.outcome.readings key at row_height 54 {
      <Row at={at} reading={reading} twin={@twins.get(at)}/>
    }
  </ol>
}

view Row(at: Int, reading: Reading, twin: Int?) {
  <li class="line">
    <span class="line-number" aria-hidden="true">{at + 1}</span>
    <span class="spoken sr-only">"Line {at + 1}: {wording(reading.words())}."</span>
    <Gloss reading={reading}/>
    if twin is some(other) { <span class="twin">"Sounds like line {other + 1}"</span> }
  </li>
}
