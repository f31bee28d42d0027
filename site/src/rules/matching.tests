import ./helpers { capitals, clause, indentation, snippets, spaces }
import ./lines { split_lines }

// Shows the code with « and » round each run that the clause covers.
fn marked(covering: Clause, code: Str) -> Text {
  split_lines(code)
    .map(line => {
      var text = "", at = 0
      while at < line.tokens.size {
        end = match_end(covering, line, at)
        run = line.tokens[at..end else (at + 1)]
        written = run.map(token => token.written).join("")
        text += if end is none { written } else { "«{written}»" }
        at += run.size
      }

      text
    })
    .join("\n")
}

fn minus() -> Clause { clause("-", :silence) }

test "a snippet is matched by whole tokens, and the longest is taken" {
  expect marked(clause("in", :silence), "in index in_use logIn") == "«in» index «in»_use logIn"
  expect marked(clause("= ==", :silence), "a == b = c") == "a «==» b «=» c"
  expect marked(clause("getId", :silence), "getId getIdle") == "«getId» getIdle"
}

test "capitals, spaces and indentation can be covered" {
  expect marked(capitals(:silence), " aB c") == " a«»B c"
  expect marked(spaces(:silence), " aB c") == " aB« »c"
  expect marked(indentation(:silence), " aB c") == "« »aB c"
}

test "a clause can depend on what comes before" {
  (previous, expected) = each(
    (Neighbor.edge, " «-» a - 1-b )) - )-"),
    (Neighbor.name, " - a «-» 1-b )) - )-"),
    (Neighbor.number, " - a - 1«-»b )) - )-"),
    (Neighbor.symbol, " - a - 1-b )) «-» )«-»"),
    (Neighbor.space, " - a «-» 1-b )) «-» )-"),
    (Neighbor.no_space, " - a - 1«-»b )) - )«-»"),
    (Neighbor.written(snippets(")) a")), " - a «-» 1-b )) «-» )-"),
  )
  expect marked(Clause { ..minus(), previous }, " - a - 1-b )) - )-") == expected
}

test "a clause can depend on what comes after" {
  (next, expected) = each(
    (Neighbor.edge, "-Ab - 1 -(( - ( «-» "),
    (Neighbor.name, "«-»Ab - 1 -(( - ( - "),
    (Neighbor.number, "-Ab «-» 1 -(( - ( - "),
    (Neighbor.no_space, "«-»Ab - 1 «-»(( - ( - "),
    (Neighbor.written(snippets("(( Ab")), "«-»Ab - 1 «-»(( - ( - "),
  )
  expect marked(Clause { ..minus(), next }, "-Ab - 1 -(( - ( - ") == expected
}

test "a clause can depend on the line's indentation" {
  (depth, expected) = each(
    (Depth.flush, "«-»\n    -\n    -\n   -"),
    (Depth.indented, "-\n    «-»\n    «-»\n   «-»"),
    (Depth.at_least(4), "-\n    «-»\n    «-»\n   -"),
    (Depth.same, "«-»\n    -\n    «-»\n   -"),
    (Depth.deeper, "-\n    «-»\n    -\n   -"),
    (Depth.shallower, "-\n    -\n    -\n   «-»"),
  )
  expect marked(Clause { ..minus(), depth }, "-\n    -\n    -\n   -") == expected
}

test "a clause can depend on quotes" {
  expect marked(Clause { ..minus(), quoting: :inside }, "-'-'-") == "-'«-»'-"
  expect marked(Clause { ..minus(), quoting: :outside }, "-'-'-") == "«-»'-'«-»"
}

expect marked(Clause { ..minus(), is_on: false }, "-") == "-"
