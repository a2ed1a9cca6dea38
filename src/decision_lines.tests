import ./decisions
import ./helpers { with_marks }
import ./marks
import ./report
import ./review

// Marks each entry of the first draft's report, with its position as the note. Returns the note
// that each of the second draft's entries gets, or "-". Notes 1, 3, … are objections.
fn carried(sent: Str, first: Str, second: Str) -> Text {
  before = review.review(sent, first, "")
  marked = with_marks(
    report.write(before, decisions.decide(before, [])),
    at => "{if at % 2 == 0 { "accept" } else { "object" }}: {at}",
  )

  now = review.review(sent, second, "")
  decided = decisions.decide(now, marks.read(marked))
  now.points().map(point => decided.fitted.get(point)?.note else "-").join("")
}

const care = "at our own cost and with all due care and skill for £40 each."
const dearer = "at our own cost and with all due care and skill for £42 each."

test "each kind of paragraph is followed, up or down" {
  sent = each(
    "Supply Agreement\n\nWe fit valves {care}\n\n1. You pay.",
    "1. You pay.\n\nSchedule 1\n\nWe fit valves {care}",
    "1. You pay.\n2. Fitting\n2.1 We bring:\n(a) tools; and\n(b) valves,\n\nand fit them {care}",
    "1. You pay.\n2. We shall:\n• sweep up; and\n• fit valves {care}",
  )
  drafts = [0, 1, 3].map(lines => "\n".repeat(lines) + sent.replace("£40", "£42"))
  (first, second) = (drafts[each(0..3)], drafts[each(0..3)])
  expect carried(sent, first, second) == "0"
  expect carried(sent, first, second.replace("£42", "£43")) == "-"
}

test "the clause above a paragraph may have a new number, then or now" {
  sent = each(
    "1. We work hard.\n\nWe fit valves {care}",
    "1. We work hard on site every day. We fit valves {care}",
  )
  drafts = [1, 2, 3].map(number => {
    above = ["1. Notices go by post.\n", "2. English law governs.\n"][..number - 1].join("")
    "{above}{number}. {sent[3..].replace("day. ", "day.\n\n").replace("£40", "£42")}"
  })

  expect carried(sent, drafts[each(0..3)], drafts[each(0..3)]).starts_with("0")
}

// The entries for these paragraphs read alike, apart from their lines.
fn schedule(lines_above: Int, endings: [Str]) -> Text {
  duties = ["fit the valves", "paint the fences", "audit the ledgers"]
  paragraphs = List.filled_by(endings.size, at => "We {duties[at]} {endings[at]}")
  "{"\n".repeat(lines_above)}Schedule 1\n\n{paragraphs.join("\n\n")}"
}

test "a decision doesn't go to the same edit in another paragraph" {
  (first, second) = (schedule(0, [dearer, care]), schedule(each(0..4), [care, dearer]))
  expect carried(schedule(0, [care, care]), first, second) == "-"
}

test "paragraphs that read alike are followed in order, if they all have the edit" {
  (first, second) = (schedule(each(0..5), [dearer; 3]), schedule(each(0..5), [dearer; 3]))
  expect carried(schedule(0, [care; 3]), first, second) == "012"
}

test "paragraphs that read alike are followed if only some have the edit" {
  endings = [dearer, dearer, care]
  (sent, first) = (schedule(0, [care; 3]), schedule(0, endings))
  expect carried(sent, first, first) == "01"
  expect carried(sent, first, schedule(each(1..5), endings)) == "01"
}

test "paragraphs that read alike are followed when the clause above had another number" {
  sent = "1. We work hard.\n\nWe fit the valves {care}\n\nWe paint the fences {care}"
  valves = sent.replace("valves {care}", "valves {dearer}")
  first = valves.replace("1. We", "1. Notices go by post.\n2. We")
  above = "\n".repeat(each(0..4))
  expect carried(sent, first, above + valves) == "0"
  expect carried(sent, first, above + sent.replace("fences {care}", "fences {dearer}")) == "-"
}

test "where one of several like edits comes or goes, the others keep their decisions" {
  (sent, both) = (schedule(0, [care, care]), schedule(0, [dearer, dearer]))
  expect carried(sent, schedule(0, [dearer, care]), both) == "0-"
  expect carried(sent, both, schedule(0, [care, dearer])) == "1"
  expect carried(sent, both, schedule(1, [care, dearer])) == "1"

  // The first is now at the line of the second.
  expect carried(sent, both, schedule(2, [dearer, care])) == "0"
}

test "paragraphs that read alike are followed into another order" {
  valves = "We fit the brass valves in each of the boiler rooms"
  fences = "Our crew paints all fences around your yard green"
  first = "Schedule 1\n\n{valves} {dearer}\n\n{fences} {dearer}"
  swapped = "\nSchedule 1\n\n{fences} {dearer}\n\n{valves} {dearer}"
  expect carried(first.replace("£42", "£40"), first, swapped) == "10"
  expect carried(first.replace("£42", "£40"), swapped, swapped) == "01"
}

type Gap = Int where 0 <= it <= 2

// One round of drafting, with the blank lines that it adds above each of three paragraphs. The
// first two may be swapped.
data Round { is_edited: [Bool; 3], gaps: [Gap; 3], is_renumbered: Bool, is_swapped: Bool }

const jobs: List<Text> = [
  "We fit the brass valves in each of the boiler rooms",
  "Our crew paints all fences around your yard green",
  "An outside firm audits both ledgers once a quarter",
]

fn Round.order(self) -> List<Int> {
  if @is_swapped { [1, 0, 2] } else { [0, 1, 2] }
}

fn Round.draft(self, terms: [Bool]) -> Text {
  var text = if @is_renumbered { "1. Notices go by post.\n2. " } else { "1. " }
  text.add("We work hard.\n")
  for at in @order() {
    ending = (if @is_edited[at] { dearer } else { care }).replace(
      "each",
      if terms[at] { "each" } else { "in all" },
    )
    text.add("{"\n".repeat(@gaps[at] + 1)}{jobs[at]} {ending}\n")
  }

  text
}

fn Round.edited(self) -> List<Int> { @order().filter(at => @is_edited[at]) }

// Paragraphs with the same `terms` read alike.
test "a decision goes to its own paragraph, and to no other" (
  first: Round,
  next: Round,
  terms: [Bool; 3],
) {
  sent = Round {
    is_edited: [false; 3],
    gaps: [0; 3],
    is_renumbered: false,
    is_swapped: false,
  }.draft(terms)

  is_only_shifted = each(false, true)
  second = if is_only_shifted { Round { ..next, is_edited: first.is_edited } } else { next }
  notes = carried(sent, first.draft(terms), second.draft(terms))
  for nth, paragraph in second.edited() {
    marked = notes[nth].to_digit(10).map(note => first.edited()[Int(note)])
    expect marked == if first.is_edited[paragraph] { some(paragraph) } else { none }
  }
}

test "a shift of lines doesn't hand on the decision on a reference or a new paragraph" {
  (sent, first) = each(
    (
      "1. We work hard.\n2. You pay.\nSchedule 1\n\nValves: see clause 2.\n\nFences are under clause 2.",
      "1. You pay.\n2. We work hard.\nSchedule 1\n\nValves: see clause 2.\n\nFences are under clause 2.",
    ),
    (
      "Schedule 1\n\nWe fit valves.",
      "Schedule 1\n\nTax is extra.\n\nTax is extra.\n\nWe fit valves.",
    ),
  )
  expect carried(sent, first, first) == "01"
  expect carried(sent, first, "\n".repeat(each(1..4)) + first) == "--"
}

test "a decision on a deleted paragraph goes by its sent line" {
  sent = "Schedule 1\n\nValves\n\nPrices are fixed.\n\nSensors\n\nPrices are fixed."
  first = sent.replace("Valves\n\nPrices are fixed.", "Valves")
  expect carried(sent, first, "\n\n{first}") == "0"
  expect carried(sent, first, sent.trim_suffix("Prices are fixed.")) == "-"
}

test "a heading can't pass a new paragraph off as an edited one" {
  first = "1. A) was: (\n1.1 You pay.\n\nWe fit valves {care}"
  expect carried("1. A) was: (\n1.1 You pay.", first, "\n{first}") == "-"
}

test "a section that comes or goes above a paragraph changes its heading, and not its decision" {
  sent = "1. Payment\n1.1 The Buyer shall pay each invoice within 30 days.\n\nWe fit valves {care}"
  drafts = ["", "\n2. Notices\n2.1 All letters go by post to our head office."].map(
    added => sent.replace("days.", "days.{added}").replace("£40", "£42")
  )
  expect carried(sent, drafts[each(0..2)], drafts[each(0..2)]).starts_with("0")

  // As with an edited clause, a heading that's reworded has to be read again.
  reworded = "\n".repeat(each(0, 1)) + drafts[0].replace("Payment", "Refunds")
  expect carried(sent, drafts[0], reworded).starts_with("-")
}

test "an edited reference keeps its decision when its targets are at other lines" {
  sent = """
    1. The Buyer shall pay each invoice within 30 days. The Seller shall send every invoice by post.
    2. Interest accrues daily on late sums.
    3. A breach of clause 1 ends this agreement.

    Valves are made of brass.

    Nothing in the preceding paragraph limits liability.

    Sensors come in boxes.
    """
  first = sent
    .replace("days. ", "days.\n\n")
    .replace("clause 1", "clause 2")
    .replace("preceding", "following")
  expect carried(sent, first, "\n".repeat(each(0..3)) + first) == "01"
  expect carried(sent, first, first.replace("Sensors come", "Sensors ship")).starts_with("-")
}

test "two rows that end alike keep their own decisions when they're swapped back" {
  valves = "We fit the brass valves in each of the boiler rooms"
  fences = "Our crew paints all fences around your yard green"
  restored = "\nSchedule 1\n\n{valves} {dearer}\n\n{fences} {dearer}"
  swapped = "Schedule 1\n\n{fences} {dearer}\n\n{valves} {dearer}"
  expect carried(restored.replace("£42", "£40"), swapped, restored) == "10"
}

test "a reworded heading has to be read again, though the entry gives its sent line" {
  sent = "1. Fitting\n\nWe fit valves {care}\n\nWe paint fences {care}"
  first = sent.replace("valves {care}", "valves {dearer}")
  expect carried(sent, first, "\n{first}") == "0"
  expect carried(sent, first, first.replace("Fitting", "Refunds")).starts_with("-")
}

// A table with three cells in each row. Each is £40, or £45 if it's raised.
fn price_table(is_raised: [Bool]) -> Text {
  var text = "Schedule 1"
  for at, raised in is_raised {
    if at % 3 == 0 { text.add("\n\n{["Hosting", "Support", "Training"][at / 3]}") }
    text.add(if raised { "\n\n£45" } else { "\n\n£40" })
  }

  text
}

fn raised_cells(is_raised: [Bool]) -> List<Int> {
  List.filled_by(is_raised.size, at => at).filter(at => is_raised[at])
}

test "a decision stays with its cell, among others like it in the same row" (
  first: [Bool; 9],
  second: [Bool; 9],
  gap: Gap,
) {
  notes =
    carried(price_table([false; 9]), price_table(first), "\n".repeat(gap) + price_table(second))
  expect notes
    == raised_cells(second)
      .map(cell => raised_cells(first).find(cell).map(note => "{note}") else "-")
      .join("")
}
