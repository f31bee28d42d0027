// Where she is in the reading: a line, and perhaps one of its pieces.
import widgets/list_keys { Move }
import ../rules/draft { Draft }
import ../rules/reading { Piece }
import ../workspace
import ./editor

// The code or the clauses may have changed since these were chosen.
var chosen_line: Size = 0
var chosen_piece: Size? = none

pub live line: Size = min(@chosen_line, max(workspace.sample.size - 1, 0))
live pieces: List<Piece> = workspace.outcome.readings.get(@line)?.pieces else []

pub live piece_at: Size? = if @chosen_piece is some(at) and @pieces.get(at)?.is_pause() == false {
  at
} else {
  none
}

pub live piece: Piece? = @piece_at.map(at => @pieces[at])

pub fn go_to(to_line: Size, to_piece: Size?) {
  @chosen_line = to_line
  @chosen_piece = to_piece
}

// Only the lines near those in view are drawn, so a screen reader needs this as much as the eye
// does.
pub fn bring_into_view() {
  Window.reveal_row("reading", "{@line}")
  if @piece is not none { Window.scroll_into_view("current-piece") }
}

pub fn move_by_line(move: Move) {
  go_to(
    list_keys.item_after(move, @line, workspace.sample.size, :stop, _ => true) else return,
    none,
  )
}

pub fn move_by_piece(move: Move) {
  @chosen_piece =
    list_keys.item_after(move, @piece_at, @pieces.size, :stop, at => not @pieces[at].is_pause())
}

// Opens the clause that covers the piece, or a new one if none does.
pub fn edit_clause() {
  position = @piece?.clause() else return new_clause()
  editor.open(Draft.from(workspace.book.clauses[position]))
}

pub fn new_clause() {
  if @piece is some(piece) { editor.open(Draft.about(piece.target())) }
}
