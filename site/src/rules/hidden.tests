import ./examples { Example, starter_clauses }
import ./generated
import ./helpers { capitals, clause, indentation, long_strings, read_all, say }
import ./model
import ./review { Review }
import ./sentences { kind_name }

// Gives a row for each kind with its clauses' numbers, and then one for each of its slips.
fn listed(code: Str, clauses: [Clause]) -> List<Text> {
  lines = code.lines()
  find_hidden(code, clauses).flat_map(group => {
    heading: List<Text> = ["{kind_name(group.kind)} by {numbers(group.clauses)}"]
    heading + group.slips.map(it => "{it.line + 1}: {it.made_in(lines[it.line].char_list())}")
  })
}

fn numbers(positions: [Int]) -> Text { positions.map(at => "{at + 1}").join(" ") }

test "a silenced symbol can be left out unheard, until its clause is turned off" {
  (code, silent) = ("if a != b:\n    go(!c)", clause("!", :silence))
  expect listed(code, [silent])
    == ["exclamation mark left out by 1", "1: if a = b:", "2:     go(c)"]
  expect listed(code, [Clause { ..silent, is_on: false }]).is_empty()
}

test "renaming hides slips too" {
  expect listed("a < b\nc == d", [clause("< >", say("than")), clause("==", say("equals"))])
    == ["less than swapped for greater than by 1", "1: a > b", "equals left out by 2", "2: c = d"]
}

test "the blanks go with a symbol that stands alone" {
  expect listed("a - b\nx = -1\nf() -\n-", [clause("-", :silence)])
    == ["minus left out by 1", "1: a b", "2: x = 1", "3: f()", "4: "]
}

test "the slipped line's quotes are found afresh" {
  clauses = [clause("\"", :silence), Clause { ..clause(";", :silence), quoting: :outside }]
  expect listed("x = \"a\"\ny = \"a;\"", clauses)
    == ["double quote left out by 1", "1: x = a\"", "1: x = \"a"]
}

test "a slip is heard if it undoes a quote that opened further up, unless a later mark closes it" {
  clauses = [clause("`", :silence), Clause { ..clause(";", :silence), quoting: :outside }]
  expect listed("`\na;`", clauses) == ["backtick left out by 1", "1: "]
  expect listed("`\na;`\n`", clauses) == ["backtick left out by 1", "1: ", "2: a;", "3: "]
}

test "indentation and capitals are each one kind" {
  code = "if a:\n    userId = MAX\nb"
  lost: List<Text> = ["2:     userid = MAX", "2:     userId = max"]
  silent = [indentation(:silence), capitals(:silence)]
  expect listed(code, silent)
    == ["indentation by 1", "2: userId = MAX", "3:     b", "lost capitals by 2"] + lost
  expect listed(code, starter_clauses().clauses) == ["lost capitals by 5"] + lost
}

test "a lost capital beside a single letter is taken to be heard" {
  (code, clauses) = ("xPos\nxpos\nfileName\nfilename", [capitals(:silence)])
  review = Review(split_lines(code), clauses)
  expect review.clashes.map(clash => clash.spellings.values()) == [[[2], [3]]]
  expect (review.saved(), review.spoken_count) == (2, 6)
  expect listed(code, clauses) == ["lost capitals by 1", "3: filename"]
}

test "a line of nothing but blanks has a slip of indentation, and so has the line after it" {
  expect listed("x = 1\n    \ny = 2", [indentation(:silence)])
    == ["indentation by 1", "2: ", "3:     y = 2"]
}

test "a long string hides lost capitals after its third word, and no slip of a symbol" {
  expect listed(`"We could not Find it, 2"`, [long_strings(:silence)])
    == ["lost capitals by 1", `1: "We could not find it, 2"`]
}

test "the first example has 45 hidden slips, of 9 kinds" {
  groups = find_hidden(Example.javascript.code, starter_clauses().clauses)
  expect total(groups) == 45
  expect groups.map(it => "{kind_name(it.kind)}: {it.slips.size} by {numbers(it.clauses)}") == [
    "left paren left out: 7 by 2",
    "left paren swapped for right paren: 7 by 2",
    "right paren left out: 7 by 2",
    "right paren swapped for left paren: 7 by 2",
    "semicolon left out: 6 by 1",
    "lost capitals: 4 by 5",
    "left brace swapped for right brace: 3 by 3",
    "right brace swapped for left brace: 3 by 3",
    "underscore left out: 1 by 6",
  ]
}

expect find_hidden("", starter_clauses().clauses).is_empty()

test "no line is missed or repeated between the steps of a search" {
  (count, clauses) = (lines_a_step * 2 + each(-1, 0, 1), [clause(";", :silence)])
  code = "a;\n".repeat(count)
  var search = Search(code, clauses), answer: Answer? = none
  while answer is none { answer = search.step() }
  groups = answer?.groups_for(code, clauses) else panic("the answer is for other code")
  expect groups[0].slips.map(it => Int(it.line)) == List.filled_by(count, at => at)
}

table rank(kind: SlipKind) -> Int {
  :left_out(_)   => 1
  :swapped(_, _) => 2
  :lost_capitals => 3
  :indentation   => 4
}

fn expect_what_the_model_finds(code: Str, clauses: [Clause]) {
  (expected, lines) = (model.hidden_slips(code, clauses), split_lines(code))
  (groups, readings) = (find_hidden(code, clauses), read_all(code, clauses))
  expect groups.map(group => group.kind)
    == Set.of(expected.map(it => it.kind)).keys().sorted_by(kind => {
      slips = expected.filter(it => it.kind == kind)
      (-slips.size, slips[0].line, slips[0].column, rank(kind))
    })

  for group in groups {
    slips = expected.filter(it => it.kind == group.kind)
    expect group.slips.map(it => (Int(it.line), it.made_in(lines[it.line].written.char_list())))
      == slips.map(it => (it.line, it.text))
    blamed = slips.flat_map(it => {
      responsible([0, 1], [readings[it.line], read_all(it.made_in(code), clauses)[it.line]])
    })

    expect group.clauses == Set.of(blamed).keys().sorted()
  }
}

test "a slip is listed just if making it in the code leaves its line sounding the same" (
  seed: u64,
) {
  set_time_limit(5m)
  (code, clauses) = generated.sample(seed)
  expect_what_the_model_finds(code, clauses)
}
