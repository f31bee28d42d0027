import ./clauses { Clause }
import ./helpers { clause, read_all, say }

fn clashes(code: Str, clauses: [Clause]) -> List<List<List<Int>>> {
  find_clashes(read_all(code, clauses)).map(clash => clash.spellings.values())
}

expect clashes("", []).is_empty()
expect clashes("a = b\na = b\na == b", []).is_empty()

test "repeats of a line are one spelling" {
  found = clashes("f(x)\ng\nf[x]\nf(x)\ng()\nf x", [clause("( ) [ ]", :silence)])
  expect found == [[[0, 3], [2], [5]], [[1], [4]]]
}

test "a line that's silenced altogether sounds like a blank one" {
  expect clashes("}\n\na", [clause("}", :silence)]) == [[[0], [1]]]
}

test "lines can sound the same with no clause at all" {
  code = each("a - b\na -b", "a + b\na plus b", "sum(4)\nsome(four)", "\u{e9}\ne\u{301}")
  expect clashes(code, []) == [[[0], [1]]]
}

expect clashes("a -> b\na 2 b", [clause("->", say("to"))]) == [[[0], [1]]]

test "words run together, but letters and numbers don't" {
  code = "file_name\nfilename\na_b\nab\n12_34\n1234\n1_2\n12"
  expect clashes(code, [clause("_", :silence)]) == [[[0], [1]]]
}

test "a capital in an imported clause's words doesn't hide a clash" {
  expect clashes("a == b\na is b", [clause("==", :rename(["Is"]))]) == [[[0], [1]]]
}

test "a byte order mark at the start of the code makes its line distinct" {
  expect clashes("\u{feff}a\na", [clause("\u{feff}", :silence)]) == [[[0], [1]]]
}
