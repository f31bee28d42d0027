// All of the results as plain text, to read in one go or to send to someone.
import ./clashes { Clash }
import ./clauses { Clause }
import ./findings { explain }
import ./review { Review, Usage }
import ./sentences {
  clause_sentence, difference_sentence, lines_phrase, no_clause_sentence, summary, usage_sentence,
  wording,
}

pub fn write_report(review: Review, clauses: [Clause]) -> Text {
  var parts: List<Text> = [summary(review)]
  parts += review.clashes.map(clash => clash_part(clash, review, clauses))
  if not clauses.is_empty() { parts.push(clauses_part(review, clauses)) }
  if not review.readings.is_empty() { parts.push(reading_part(review)) }
  "{parts.join("\n\n")}\n"
}

fn clash_part(clash: Clash, review: Review, clauses: [Clause]) -> Text {
  finding = explain(clash, review.readings)
  first = finding.spellings[0]
  var text = "{lines_phrase(clash.first_lines())} sound alike: {wording(first.reading.words())}"
  for spelling in finding.spellings {
    text += "\n{lines_phrase(spelling.lines)}: {spelling.reading.written}"
  }

  for other in finding.spellings[1..] { text += "\n{difference_sentence(first, other)}" }
  for at in finding.clauses {
    text += "\nClause {at + 1} is responsible: {clause_sentence(clauses[at])}"
  }

  if finding.clauses.is_empty() { text += "\n{no_clause_sentence}" }
  text
}

fn clauses_part(review: Review, clauses: [Clause]) -> Text {
  usage = review.usage()
  var text = "Clauses"
  for at, clause in clauses {
    note = if clause.is_on { usage_sentence(usage.get(at) else Usage {}) } else { "Turned off." }
    text += "\n{at + 1}. {clause_sentence(clause)} {note}"
  }

  text
}

fn reading_part(review: Review) -> Text {
  var text = "Reading"
  for at, reading in review.readings { text += "\nLine {at + 1}: {wording(reading.words())}" }
  text
}
