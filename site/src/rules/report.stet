// All of the results as plain text, to read in one go or to send to someone.
import ./clashes { Clash }
import ./clauses { Clause }
import ./findings { explain }
import ./hidden { Group }
import ./lines { Line }
import ./review { Review, Usage }
import ./sentences {
  clause_note, clause_sentence, difference_sentence, group_heading, lines_phrase,
  no_clause_sentence, place_sentence, slip_count, summary, wording,
}

type Paragraph = List<Text>

// Whether the paragraph has a row for each way that the set's lines are written, with their
// numbers.
spec fn lists_set(paragraph: Paragraph, clash: Clash) -> Bool {
  every written, lines in clash.spellings {
    any row in paragraph { row == "{lines_phrase(lines)}: {written}" }
  }
}

// `slips` is none while the search for them goes on.
pub fn write_report(
  review: Review,
  clauses: [Clause],
  sample: [Line],
  slips: read List<Group>?,
) -> Text {
  claim result
    == paragraphs(review, clauses, sample, slips).map(rows => rows.join("\n")).join("\n\n") + "\n"

  "{paragraphs(review, clauses, sample, slips).map(rows => rows.join("\n")).join("\n\n")}\n"
}

fn paragraphs(
  review: Review,
  clauses: [Clause],
  sample: [Line],
  slips: read List<Group>?,
) -> List<Paragraph> {
  claim every clash in review.clashes {
    any paragraph in result { lists_set(paragraph, clash) }
  }

  var parts: List<Paragraph> = [[summary(review)]]
  for clash in review.clashes { parts.push(clash_part(clash, review, clauses)) }
  if not review.readings.is_empty() { parts.push([slip_count(slips)]) }
  if slips is some(groups) {
    for group in groups { parts.push(group_part(group, review, clauses, sample)) }
  }

  if not clauses.is_empty() { parts.push(clauses_part(review, clauses)) }
  if not review.readings.is_empty() { parts.push(reading_part(review)) }
  parts
}

fn clash_part(clash: Clash, review: Review, clauses: [Clause]) -> Paragraph {
  claim lists_set(result, clash)

  finding = explain(clash, review.readings)
  first = finding.spellings[0]
  heading = "{lines_phrase(clash.first_lines())} sound alike: {wording(first.reading.words())}"
  spellings = clash.spellings.map((written, lines) => "{lines_phrase(lines)}: {written}")
  prove lists_set(spellings, clash)
  differences = finding.spellings[1..].map(other => difference_sentence(first, other))
  [heading] + spellings + differences + causes(finding.clauses, clauses)
}

fn group_part(group: Group, review: Review, clauses: [Clause], sample: [Line]) -> Paragraph {
  first = group.slips[0]
  line = sample[first.line]
  slipped = first.made_in(line.written.char_list())
  rows: Paragraph = [
    group_heading(group),
    "The first is on line {first.line + 1}. {place_sentence(first, line)}",
    "Written: {line.written}",
    "Slipped: {if slipped.is_empty() { "(a blank line)" } else { slipped }}",
    "Spoken: {wording(review.readings[first.line].words())}",
  ]
  rows + causes(group.clauses, clauses)
}

fn causes(positions: [Int], clauses: [Clause]) -> List<Text> {
  if positions.is_empty() { return [no_clause_sentence] }
  positions.map(at => "Clause {at + 1} is responsible: {clause_sentence(clauses[at])}")
}

fn clauses_part(review: Review, clauses: [Clause]) -> Paragraph {
  usage = review.usage()
  var rows: Paragraph = ["Clauses"]
  for at, clause in clauses {
    note = clause_note(clause, usage.get(at) else Usage {})
    rows.push("{at + 1}. {clause_sentence(clause)} {note}")
  }

  rows
}

fn reading_part(review: Review) -> Paragraph {
  var rows: Paragraph = ["Reading"]
  for at, reading in review.readings { rows.push("Line {at + 1}: {wording(reading.words())}") }
  rows
}
