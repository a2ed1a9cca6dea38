import ./comparison
import ./draft

// Returns the sent lines that the edit of the first "£40" could be at.
fn lines_for(sent: Str) -> List<Int> {
  (before, after) = sent.cut_text("£40")
  compared = comparison.compare(draft.read(sent), draft.read("{before}£42{after else ""}"))
  var index = Index.new(compared)
  index.sources(compared.edits[0]).map(clause => compared.sent.draft.clauses[clause].line)
}

const price = "at our own cost and with all due care for £40 each."

test "paragraphs that only differ outside the quotation" {
  expect lines_for("Schedule 1\n\nWe fit valves {price}\n\nWe paint fences {price}") == [3, 5]
  expect lines_for("We fit valves {price}\n\nWe paint  fences {price.replace("£", "£ ")}") == [1, 3]
  expect lines_for("We fit valves {price} That is the whole of the price. ".repeat(2)) == [1, 1]
}

test "a paragraph that would be quoted otherwise" {
  other = each(
    "Each sensor costs £40.",
    "Each valve costs £40",
    "Each valve costs £40. That is all.",
    "Note: Each valve costs £40.",
  )
  expect lines_for("Schedule 1\n\nEach valve costs £40.\n\n{other}") == [3]
}

test "a clause that would be named otherwise" {
  start = each("1. ", "Schedule 2\n\n")
  expect lines_for("Schedule 1\n\nWe fit valves {price}\n\n{start}We paint fences {price}") == [3]
}
