import ./clauses { Clause }
import ./generated
import ./helpers { clause, say }
import ./hidden { find_hidden }
import ./lines { split_lines }
import ./model
import ./sentences { clause_sentence }

// The repairs for the first slip of the first kind.
fn offered(code: Str, clauses: [Clause]) -> List<Text> {
  repairs_for(find_hidden(code, clauses)[0].slips[0], split_lines(code), Rulebook(clauses))
    .map(it => {
      change = match it.repair.change {
        :add(exception) => clause_sentence(exception)
        :turn_off(at, _) => "Off {at + 1}."
      }

      "{change} Costs {it.repair.cost}, leaves {it.still_hidden}."
    })
}

test "the cost is counted on her code, and not on the slipped line" {
  expect offered("f(1\n+(", [clause("( )", :silence), clause("(", :silence)])[0]
    == "Speak left paren in full, after a name. Costs 2, leaves 1."
  expect offered("a<b", [clause("< >", say("than"))])[0]
    == "Speak greater than in full. Costs 0, leaves 0."
}

test "a slip that leaves the last line blank has repairs" {
  expect offered("a\n-", [clause("-", :silence)]) == ["Off 1. Costs 1, leaves 0."]
}

test "a repair isn't offered if it would make two of her lines sound alike" {
  expect offered("a+\na plus", [clause("+", :silence)]).is_empty()
}

test "a repair isn't offered if it would silence something, even in another line" {
  clauses = [Clause { ..clause("<", :silence), previous: :number }, clause("< >", say("than"))]
  expect offered("a<b\n1<2", clauses) == [
    "Speak greater than in full. Costs 0, leaves 0.",
    "Speak less than in full, after a name. Costs 1, leaves 1.",
  ]
}

fn alike_pairs(code: Str, clauses: [Clause]) -> List<(Int, Int)> {
  model.sound_alikes(code, clauses).flat_map(set => set.flat_map(one => {
    others = set.filter(other => other != one).flat_map(other => other.numbers)
    one.numbers.flat_map(a => others.map(b => (a, b)))
  }))
}

fn spoken_count(code: Str, clauses: [Clause]) -> Int {
  model.read_aloud(code, clauses).flatten().sum(said => said.words.size)
}

test "by the plain reader, each repair does all that it says, and no harm" (seed: u64) {
  set_time_limit(5m)
  (code, clauses) = each(generated.sample(seed), generated.layered_sample(seed))
  (lines, book, groups) = (split_lines(code), Rulebook(clauses), find_hidden(code, clauses))
  if groups.is_empty() { return }
  group = groups[Int(seed % u64(groups.size))]
  slip = group.slips[Int(seed % u64(group.slips.size))]
  alike_now = alike_pairs(code, clauses)
  for offer in repairs_for(slip, lines, book) {
    then = offer.repair.change.made_in(book).clauses
    left = model.hidden_slips(code, then).filter(it => it.kind == slip.kind)
    expect not left.any(it => (it.line, it.column) == (Int(slip.line), Int(slip.column)))
    expect offer.still_hidden == left.size
    expect offer.repair.cost == spoken_count(code, then) - spoken_count(code, clauses)
    expect alike_pairs(code, then).all(pair => alike_now.has(pair))
    expect not model.silences_more(code, clauses, then)
  }
}
