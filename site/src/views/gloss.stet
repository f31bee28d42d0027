// Two ways to draw a line of code.
import ../rules/reading { Piece, Reading }

// The spoken words are under each piece. This is only for the eye, so whatever draws it has to give
// the wording as text too.
pub view Gloss(reading: Reading, current: Size?, on.pick: Size) {
  <div class="gloss" aria-hidden="true">
    for at, piece in reading.pieces key at {
      if piece.is_pause() { continue }
      <span
        class="piece"
        role="presentation"
        class.is-changed={piece.clause is not none}
        class.is-silent={piece.words.is_empty()}
        class.is-current={current == at}
        on.click={
          event.stop_propagation()
          on.pick(at)
        }
      >
        <code>{glyphs(piece)}</code>
        <span class="words">{piece.words.join(" ")}</span>
      </span>
    }
  </div>
}

// The line as it's written, with some of its pieces highlighted.
pub view Marked(reading: Reading, marked: Set<Int>) {
  if reading.written.is_empty() {
    <em>"a blank line"</em>
    return
  }

  <code class="source">
    for at, piece in reading.pieces key at {
      if marked.has(at) { <mark>{piece.written()}</mark> } else { {piece.written()} }
    }
  </code>
}

// Gives a shape to the pieces that have none.
fn glyphs(piece: Piece) -> Text {
  written = piece.written()
  if written.is_empty() { "⇧" } else { written.replace(" ", "·").replace("\t", "⇥") }
}
