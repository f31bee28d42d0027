// A line of code with the spoken words under each piece. It's only for the eye, so whatever draws
// it has to give the wording as text too.
import ../rules/reading { Piece, Reading }

pub view Gloss(reading: Reading) {
  <div class="gloss" aria-hidden="true">
    for at, piece in reading.pieces key at {
      if piece.is_pause() { continue }
      <span
        class="piece"
        class.is-changed={piece.clause is not none}
        class.is-silent={piece.words.is_empty()}
      >
        <code>{glyphs(piece)}</code>
        <span class="words">{piece.words.join(" ")}</span>
      </span>
    }
  </div>
}

// Gives a shape to the pieces that have none.
fn glyphs(piece: Piece) -> Text {
  written = piece.written()
  if written.is_empty() { "⇧" } else { written.replace(" ", "·").replace("\t", "⇥") }
}
