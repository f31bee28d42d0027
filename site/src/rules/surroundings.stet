// Reads a changed line as it would be in its code, without going through all of the code again.
import ./lines { Line, split_lines }
import ./quotes { stand_in_after, stand_in_before }

// A little code that stands in for all that's above a line, and for all that's below it. What's
// below matters too, since a quote mark opens nothing unless it's closed.
pub type Surroundings { above: Text, below: Text }

pub fn Surroundings.line_with(self, text: Str) -> Line {
  split_lines("{@above}\n{text}\n{@below}")[1]
}

pub fn surroundings_of(lines: [Line]) -> List<Surroundings> {
  claim result.size == lines.size

  var found = List<Surroundings>(), above = stand_in_before("")
  for line in lines {
    found.push(Surroundings { above: line.indentation_above + above, below: "" })
    above = stand_in_before("{above}\n{line.written}")
  }

  for at in reverse 1..lines.size {
    found[at - 1].below = stand_in_after("{lines[at].written}\n{found[at].below}")
  }

  found
}
