import ./decisions
import ./marks
import ./report
import ./review

// Marks each entry of the first draft's report, with its position as the note. Returns the note
// that each of the second draft's entries gets, or "-". Notes 1, 3, … are objections.
fn carried(sent: Str, first: Str, second: Str) -> Text {
  before = review.review(sent, first, "")
  var marked = ""
  for at, piece in report.write(before, decisions.decide(before, []))
      .split_text("> undecided")
      .list() {
    if at > 0 {
      marked.add("> {if at % 2 == 1 { "accept" } else { "object" }}: {at - 1}")
    }

    marked.add(piece)
  }

  now = review.review(sent, second, "")
  decided = decisions.decide(now, marks.read(marked))
  now.points().map(point => decided.fitted.get(point)?.note else "-").join("")
}

const care = "at our own cost and with all due care and skill for £40 each."
const dearer = "at our own cost and with all due care and skill for £42 each."

test "each kind of paragraph is followed, up or down" {
  sent = each(
    "Supply Agreement\n\nWe fit valves {care}\n\n1. You pay.",
    "1. You pay.\n\nSchedule 1\n\nWe fit valves {care}",
    "1. You pay.\n2. Fitting\n2.1 We bring:\n(a) tools; and\n(b) valves,\n\nand fit them {care}",
    "1. You pay.\n2. We shall:\n• sweep up; and\n• fit valves {care}",
  )
  drafts = [0, 1, 3].map(lines => "\n".repeat(lines) + sent.replace("£40", "£42"))
  (first, second) = (drafts[each(0..3)], drafts[each(0..3)])
  expect carried(sent, first, second) == "0"
  expect carried(sent, first, second.replace("£42", "£43")) == "-"
}

test "the clause above may have a new number, then or now" {
  sent = each(
    "1. We work hard.\n\nWe fit valves {care}",
    "1. We work hard on site every day. We fit valves {care}",
  )
  drafts = [1, 2, 3].map(number => {
    above = ["1. Notices go by post.\n", "2. English law governs.\n"][..number - 1].join("")
    "{above}{number}. {sent[3..].replace("day. ", "day.\n\n").replace("£40", "£42")}"
  })

  expect carried(sent, drafts[each(0..3)], drafts[each(0..3)]).starts_with("0")
}

// The entries for these paragraphs read alike, apart from their lines.
fn schedule(lines_above: Int, endings: [Str]) -> Text {
  duties = ["fit the valves", "paint the fences", "audit the ledgers"]
  paragraphs = List.filled_by(endings.size, at => "We {duties[at]} {endings[at]}")
  "{"\n".repeat(lines_above)}Schedule 1\n\n{paragraphs.join("\n\n")}"
}

test "a decision doesn't go to the same edit in another paragraph" {
  (first, second) = (schedule(0, [dearer, care]), schedule(each(0..4), [care, dearer]))
  expect carried(schedule(0, [care, care]), first, second) == "-"
}

test "nor to the loss of another, though a deleted paragraph keeps its own" {
  sent = "Schedule 1\n\nValves\n\nPrices are fixed.\n\nSensors\n\nPrices are fixed."
  first = sent.replace("Valves\n\nPrices are fixed.", "Valves")
  expect carried(sent, first, "\n\n{first}") == "0"
  expect carried(sent, first, sent.trim_suffix("Prices are fixed.")) == "-"
}

test "a heading can't pass a new paragraph off as an edited one" {
  first = "1. A) was: (\n1.1 You pay.\n\nWe fit valves {care}"
  expect carried("1. A) was: (\n1.1 You pay.", first, "\n{first}") == "-"
}
