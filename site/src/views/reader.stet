// The code as it would be spoken, to walk through by line and by piece.
import icons { Icon }
import widgets/list_keys
import ../rules/reading { Reading }
import ../rules/sentences { piece_sentence, wording }
import ../voice
import ../workspace
import ./cursor
import ./gloss { Gloss }

pub view Reader() {
  live twins = workspace.outcome.twins()

  if workspace.sample.is_empty() {
    <p id="reading" class="empty" tabindex="-1">
      "Paste some code, or load an example, to get the words that would be spoken."
    </p>
    return
  }

  <div class="stack reader" on.keydown.escape={voice.stop()}>
    <div
      id="reading"
      role="listbox"
      tabindex="0"
      aria-label="Spoken lines"
      aria-describedby="lines-hint"
      aria-activedescendant="line-{cursor.line}"
      on.keydown={press(event)}
      on.focus={arrive()}
    >
      for at, reading in workspace.outcome.readings key at row_height 54 {
        <Row at={at} reading={reading} twin={@twins.get(at)}/>
      }
    </div>
    <Inspector/>
    <p id="lines-hint" class="hint">
      "Up and Down move by line, and Left and Right by piece. Enter changes how a piece is spoken. "
      "Space plays the line, Shift+Space plays it in full, and Escape stops."
    </p>
  </div>
}

// A click gives the list the focus too, and then it mustn't move under the pointer.
fn arrive() {
  if not Window.find("#reading:focus-visible", "id").is_empty() { cursor.bring_into_view() }
}

fn press(event: KeyEvent) {
  if event.alt or event.ctrl or event.meta { return }
  if list_keys.move_for(event.key, :column) is some(move) {
    cursor.move_by_line(move)
  } else if list_keys.move_for(event.key, :row) is some(move) {
    cursor.move_by_piece(move)
  } else {
    match event.key {
      "Enter" if cursor.piece is none => cursor.move_by_piece(:first)
      "Enter" => cursor.edit_clause()
      " " => play(in_full: event.shift)
      else => return
    }
  }

  cursor.bring_into_view()
  event.prevent_default()
}

fn play(in_full: Bool = false) {
  reading = workspace.outcome.readings[cursor.line]
  voice.play(if in_full { reading.full_words() } else { reading.words() })
}

view Row(at: Size, reading: Reading, twin: Int?) {
  live is_current = at == cursor.line

  <div
    id="line-{at}"
    class="line"
    role="option"
    aria-selected={@is_current}
    on.click={cursor.go_to(at, none)}
  >
    <span class="line-number" aria-hidden="true">{at + 1}</span>
    <span class="spoken sr-only">"Line {at + 1}: {wording(reading.words())}."</span>
    <Gloss
      reading={reading}
      current={if @is_current { cursor.piece_at } else { none }}
      on.pick={cursor.go_to(at, value)}
    />
    if twin is some(other) { <span class="twin">"Sounds like line {other + 1}"</span> }
  </div>
}

view Inspector() {
  <div class="row inspector">
    <p id="piece" role="status">
      if cursor.piece is some(piece) {
        <span key={cursor.piece_at}>{piece_sentence(piece)}</span>
      }
    </p>
    if cursor.piece is some(piece) {
      if piece.clause() is not none {
        <button class="small" on.click={cursor.edit_clause()}>"Edit that clause"</button>
      }
      <button class="small" on.click={cursor.new_clause()}>"New clause for this"</button>
    } else {
      <button class="small" on.click={play()}>
        <Icon name={icons.volume_2}/>"Play line {cursor.line + 1}"
      </button>
      <button class="small" on.click={play(in_full: true)}>"Play it in full"</button>
    }
  </div>
}
