// The ways to draw a line of code.
import ../rules/reading { Piece, Reading }

// A line of minified code is drawn a stretch at a time, which follows the cursor.
const stretch = 300

// The spoken words are under each piece. This is only for the eye, so whatever draws it has to give
// the wording as text too.
pub view Gloss(reading: Reading, current: Size?, on.pick: Size) {
  start = (current else 0) / stretch * stretch
  end = min(start + stretch, reading.pieces.size)

  <div class="gloss" aria-hidden="true">
    for at in start..end {
      piece = reading.pieces[at]
      if piece.is_pause() { continue }
      <span
        id={if current == at { "current-piece" } else { none }}
        class="piece"
        role="presentation"
        class.is-changed={piece.clause() is not none}
        class.is-silent={piece.words.is_empty()}
        class.is-current={current == at}
        on.click={
          event.stop_propagation()
          on.pick(at)
        }
      >
        <code>{glyphs(piece)}</code>
        <span class="words">{piece.words.join(" ")}</span>
      </span>
    }
    if reading.pieces.size > stretch {
      <span class="hint">"This is part of a long line. Left and Right reach the rest."</span>
    }
  </div>
}

// The line as it's written, with some of its pieces highlighted.
pub view Marked(reading: Reading, marked: Set<Int>) {
  if reading.written.is_empty() {
    <em>"a blank line"</em>
    return
  }

  <code class="source">
    for at, piece in reading.pieces key at {
      if marked.has(at) { <mark>{piece.written()}</mark> } else { {piece.written()} }
    }
  </code>
}

// A line with one stretch highlighted.
pub view Spliced(before: Str, marked: Str, after: Str) {
  if before.is_empty() and marked.is_empty() and after.is_empty() {
    <em>"a blank line"</em>
    return
  }

  <code class="source">{before}<mark>{marked}</mark>{after}</code>
}

// Gives a shape to the pieces that have none.
fn glyphs(piece: Piece) -> Text {
  if piece.is_no_indent() { return "⇤" }
  written = piece.written()
  if written.is_empty() { "⇧" } else { written.replace(" ", "·").replace("\t", "⇥") }
}
