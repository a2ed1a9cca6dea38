import ./comparison
import ./draft

// Whether the edit of the first "£40" could be in another paragraph.
fn is_repeated(sent: Str) -> Bool {
  (before, after) = sent.cut_text("£40")
  find(comparison.compare(draft.read(sent), draft.read("{before}£42{after else ""}"))).has(0)
}

const price = "at our own cost and with all due care for £40 each."

test "paragraphs that only differ outside the quotation are repeats" {
  expect is_repeated("Schedule 1\n\nWe fit valves {price}\n\nWe paint fences {price}")
  expect is_repeated("We fit valves {price}\n\nWe paint  fences {price.replace("£", "£ ")}")
  expect not is_repeated("We fit valves {price} That is the whole of the price. ".repeat(2))
}

test "a paragraph that would be quoted otherwise isn't a repeat" {
  other = each(
    "Each sensor costs £40.",
    "Each valve costs £40",
    "Each valve costs £40. That is all.",
    "Note: Each valve costs £40.",
  )
  expect not is_repeated("Schedule 1\n\nEach valve costs £40.\n\n{other}")
}

test "a clause that would be named otherwise isn't a repeat" {
  start = each("1. ", "Schedule 2\n\n")
  expect not is_repeated("Schedule 1\n\nWe fit valves {price}\n\n{start}We paint fences {price}")
}

test "two merged paragraphs are repeated by one that reads as they then do" {
  rest = "Valves are made of brass. Each costs £40."
  sent = "Valves are made of brass.\n\nEach costs £40.\n\nSensors\n\n{rest}"
  returned = "{rest.replace("40", "42")}\n\nSensors\n\n{rest}"
  expect find(comparison.compare(draft.read(sent), draft.read(returned))).has(0)
}
