import ./clashes { Clash, find_clashes }
import ./clauses { Clause, Effect }
import ./findings { explain }
import ./generated
import ./helpers { capitals, clause, indentation, long_strings, read_all, say, spaces }

// The clauses responsible for each set, as its finding gives them.
fn blamed(code: Str, clauses: [Clause]) -> List<List<Int>> {
  readings = read_all(code, clauses)
  find_clashes(readings).map(clash => explain(clash, readings).clauses)
}

test "a clause that treats both lines alike isn't blamed" {
  clauses = [clause(";", :silence), clause("== ===", say("is")), clause("( ) [ ]", :silence)]
  expect blamed("a == b;\na === b;", clauses) == [[1]]
  expect blamed("f(;)\nf[;]", clauses) == [[2]]
}

test "clauses that hide a difference between them are all blamed" {
  clauses = [capitals(:silence), clause("_", :silence)]
  expect blamed("userId\nuser_id", clauses) == [[0, 1]]
}

test "a clause is blamed even if it only matters between the second spelling and the third" {
  clauses = [clause(";", :silence), Clause { ..clause(";", :silence), previous: :space }]
  expect blamed("a;\na ;\na", clauses) == [[0, 1]]
}

test "the right clause is blamed where words run together" {
  clauses = [clause("_", :silence), clause(";", :silence)]
  expect blamed(each("file_name;\nfilename;", "file_name\nfilename_"), clauses) == [[0]]
}

test "a clause that leaves the words as they were isn't blamed" {
  expect blamed("a + b;\na plus b", [clause("+", :in_full), clause(";", :silence)]) == [[1]]
}

test "a clause for long strings is blamed only if the skipped words differ" {
  clauses = [long_strings(each(Effect.silence, Effect.shorten)), clause(";", :silence)]
  expect blamed("'a b c d,e';\n'a b c d,f';", clauses) == [[0]]
  expect blamed("'a b c d,e';\n'a b c d,e'", clauses) == [[1]]
}

expect blamed("a -b\na- b", [clause("-", :silence)]) == [[]]

test "the README's examples of who's responsible" {
  (code, expected) = each(
    ("!ok;\nok;", "0"),
    ("(a+b)*c\na+(b*c)", "2"),
    ("(!a)\n!(a)", "0 2"),
    ("a - b;\na -b;", ""),
  )
  [found] = blamed(code, [clause("!", :silence), clause(";", :silence), clause("( )", :silence)])
    else panic("not one")
  expect found.map(at => "{at}").join(" ") == expected
}

test "two silent symbols that have changed places are both blamed" {
  clauses = [clause("( )", :silence), clause("!", :silence), clause(";", :silence)]
  expect blamed(each("(!a);\n!(a);", "!(a);\n(!a);"), clauses) == [[0, 1]]
}

test "a symbol isn't blamed because a pause has moved past it" {
  clauses = [clause("*", :silence), clause(";", :silence)]
  expect blamed(each("a* b;\na *b", "a *b;\na* b"), clauses) == [[1]]
}

test "a clause is blamed even if it only applies to a line's repeat" {
  indent = Clause { ..indentation(:silence), depth: :deeper }
  expect blamed("a\n  a\n  a", [indent, Clause { ..indent, depth: :same }]) == [[0, 1]]
  expect blamed("a,b\na, b\n(`\na, b\n`)", [spaces(:silence)]) == [[0]]
}

test "a clause isn't blamed for a difference that couldn't be heard anyway" {
  clauses = [clause("sum some", say("total")), clause(";", :silence)]
  expect blamed(each("sum;\nsum\nsome", "some\nsum\nsum;"), clauses) == [[1]]
  expect blamed("(\nleft paren", [clause("( left paren", :silence)]) == [[]]
}

// These clauses have no conditions and never compete, so turning one off shows just what it did.
test "turning clauses off bears out the blame, for every pair of short lines" {
  clauses = [
    clause("!", :silence), clause(";", :silence), clause("?", :silence), clause("(", :shorten),
    clause(")", :shorten),
  ]
  parts: List<Text> = ["", "a", "!", ";", "?", "(", ")"]
  lines = Set.of(parts.flat_map(a => parts.flat_map(b => parts.map(c => "x{a}{b}{c}")))).keys()

  // A set of clauses is a number, with a bit for each that's on.
  all_on = 31
  sounds = List.filled_by(all_on + 1, on => {
    switched = List.filled_by(5, at => Clause { ..clauses[at], is_on: ((on >> at) & 1) == 1 })
    read_all(lines.join("\n"), switched).map(reading => reading.sound())
  })

  for a, first in lines {
    for b, second in lines {
      if a == b or sounds[all_on][a] != sounds[all_on][b] { continue }
      are_alike = sounds.map(sound => sound[a] == sound[b])
      listed = blamed("{first}\n{second}", clauses)[0].map(at => 1 << at)

      // None is missing: those listed hide the difference by themselves, and the others don't.
      expect are_alike[listed.sum()] and not are_alike[all_on - listed.sum()]

      // None is innocent: with some of the others on, turning this one on is what hides it.
      for bit in listed {
        expect List.filled_by(all_on, on => are_alike[on | bit] and not are_alike[on]).has(true)
      }
    }
  }
}

test "the blame doesn't depend on which line comes first" (seed: u64) {
  (code, clauses) = generated.sample(seed)
  readings = read_all(code, clauses)
  for clash in find_clashes(readings) {
    backward = Clash {
      spellings: Map.of(
        clash.spellings.keys().reversed(),
        written => (written, clash.spellings[written].reversed()),
      ),
    }

    expect explain(backward, readings).clauses == explain(clash, readings).clauses
  }
}

test "a clause that ends every line in the same way is never blamed" (seed: u64) {
  (code, clauses) = generated.sample(seed)
  ended = code.lines().map(line => "{line}#").join("\n")
  bystander = clause("#", each(Effect.silence, Effect.shorten))
  expect not blamed(ended, clauses + [bystander]).flatten().has(clauses.size)
}

expect blamed("  a\na", [indentation(:silence)]) == [[0]]
