fn word_for(how: Rearrangement) -> Str {
  match how {
    :renumbered => "renumbered"
    :reordered => "reordered"
    :split => "split"
    :merged => "merged"
    :moved(move) => match move.kind {
      :to_clause | :past_heading => "moved"
      :in_ranking => "reranked"
      :of_closing_words => "rescoped"
    }
  }
}

fn rearranged(sent_text: Str, returned_text: Str) -> Text {
  sent = draft.read(sent_text)
  returned = draft.read(returned_text)
  shifts(sent, returned, pairing.pair(sent, returned))
    .map(shift => {
      before = shift.sent.map(clause => sent.clauses[clause].number).join("+")
      after = shift.returned.map(clause => returned.clauses[clause].number).join("+")
      "{word_for(shift.how)} {before}>{after}"
    })
    .join(", ")
}

const pay = "The Buyer shall pay each invoice within 30 days."
const deliver = "The Seller shall deliver the goods to the warehouse."
const insure = "The Seller shall maintain insurance against fire."

test "a heading's new number stands for the clauses under it" {
  expect rearranged("1. Fees\n1.1 {pay}", "1. {insure}\n2. Fees\n2.1 {pay}") == "renumbered 1>2"
}

test "clauses that change places under one heading are only reordered" {
  expect rearranged("1. {pay}\n2. {deliver}\n3. {insure}", "1. {deliver}\n2. {insure}\n3. {pay}")
    == "renumbered 2>1, renumbered 3>2, reordered 1>3"
}

test "an item that slips into the next list has moved" {
  expect rearranged(
    "1. We are liable for:\n(a) death;\n(b) lost data;\n2. We are not liable for:\n(a) delay;",
    "1. We are liable for:\n(a) death;\n2. We are not liable for:\n(a) lost data;\n(b) delay;",
  ) == "moved 1(b)>2(a), renumbered 2(a)>2(b)"
}

test "a split is only a move if it carries a piece away" {
  sent = "1. Goods\n1.1 {deliver} {insure}\n2. Fees\n2.1 {pay}"
  expect rearranged(sent, "1. Goods\n1.1 {deliver}\n1.2 {insure}\n2. Fees\n2.1 {pay}")
    == "split 1.1>1.1+1.2"
  expect rearranged(sent, "1. Goods\n1.1 {deliver}\n2. Fees\n2.1 {pay}\n2.2 {insure}")
    == "split 1.1>1.1+2.2, moved 1.1>2.2"
}

test "the signatures don't move when a last clause is added" {
  expect rearranged(
    "1. {pay}\n\nSigned by the Buyer",
    "1. {pay}\n2. {insure}\n\nSigned by the Buyer",
  ) == ""
}

test "a ranking that's split into a list in another order is reranked" {
  expect rearranged(
    "1. They rank in this order: the signed order form, the main sale terms and the travel policy rules.",
    "1. They rank in this order:\n(a) the travel policy rules;\n(b) the signed order form;\n(c) the main sale terms.",
  ).ends_with(", reranked 1>1(a)")
}

test "a heading doesn't rank the clauses under it" {
  expect rearranged("1. Priority\n1.1 {pay}\n1.2 {insure}", "1. Priority\n1.1 {insure}\n1.2 {pay}")
    == "renumbered 1.2>1.1, reordered 1.1>1.2"
}

test "a paragraph with no number that's put under another heading has moved" {
  (seller, buyer) = each(
    ("1. Seller's duties", "2. Buyer's duties"),
    ("Seller's duties", "Buyer's duties"),
    ("The Seller is to:", "The Buyer is to:"),
  )
  sent = [seller, deliver, buyer, insure, pay].join("\n\n")
  expect rearranged(sent, [seller, deliver, insure, buyer, pay].join("\n\n")).contains("moved")
}

test "the cells of a table that swap have moved" {
  sent = "1. Prices\n\nGold\n\n£500\n\nSilver\n\n£50\n\n2. Law"
  expect rearranged(sent, "1. Prices\n\nGold\n\n£50\n\nSilver\n\n£500\n\n2. Law").contains("moved")
}

test "a heading with no number that passes a numbered one, with its text, has moved" {
  section = "Insurance\n\n{insure}\n\n{deliver}"
  expect rearranged(
    "1. Seller\n\nWe sell.\n\n{section}\n\n2. Buyer\n\n{pay}",
    "1. Seller\n\nWe sell.\n\n2. Buyer\n\n{pay}\n\n{section}",
  ).contains("moved")
}

const liable = "1. The Seller is liable for:\n(a) late delivery of pumps;\n(b) damage to property,"
const capped = "In each case the limit is one week of fees."

test "closing words that get a letter, or that an item passes, have moved" {
  sent = "{liable}\n\n{capped}"
  expect rearranged(sent, "{liable}\n(c) {capped}") == "rescoped >1(c)"
  expect rearranged(
    sent,
    "1. The Seller is liable for:\n(a) damage to property,\n\n{capped}\n(b) late delivery of pumps;",
  ).contains("rescoped >")
}

test "a paragraph that doesn't close a list may be joined to what's before it" {
  (start, end) = each((liable, "\n(c) lost profit."), ("1. {pay}", ""))
  expect rearranged("{start}\n\n{capped}{end}", "{start} {capped}{end}").starts_with("merged")
}

test "closing words stay as they are when the items change" {
  sent = "{liable}\n\n{capped}"
  expect rearranged(sent, "{liable}\n(c) lost profit,\n\n{capped}") == ""
  expect rearranged(sent, "{liable}\n2. {capped}") == "renumbered >2"
}

test "clauses go under a heading that's put among them, but not under a new title or cell" {
  sent = "OUR TERMS\n\n1. {pay}\n\nGold\n\nFree\n\n2. {deliver}\n3. {insure}"
  expect rearranged(sent, sent.replace("\n3.", "\nYOUR TERMS\n3.")) == "moved 3>3"
  expect rearranged(sent, sent.replace("\n\n1.", "\n\nAGREED TERMS\n\n1.")) == ""
  expect rearranged(sent, sent.replace("Free", "Free\n\nSilver\n\nIncluded")) == ""
}

test "it's no move to swap sections with their headings, or to pass a table of figures" {
  expect not rearranged(
    "SELLER\n1. {deliver}\nBUYER\n2. {pay}",
    "BUYER\n1. {pay}\nSELLER\n2. {deliver}",
  ).contains("moved")
  fees = "2. Fees are below.\n\nGold\n\n£500\n\n"
  expect not rearranged("1. {pay}\n{fees}3. {insure}", "1. {insure}\n{fees}3. {pay}")
    .contains("moved")
}

test "a heading may have no blank line below it" {
  expect rearranged(
    "Seller\n{deliver}\n\n{insure}\n\nBuyer\n{pay}",
    "Seller\n{deliver}\n\nBuyer\n{pay}\n\n{insure}",
  ).contains("moved")
}

test "recitals or rows that swap don't move the clauses after them" {
  (first, second) =
    each(("(A) We make pumps.", "(B) You need valves."), ("Gold\n\nFree", "Silver\n\nIncluded"))
  clauses = "\n\n1. {pay}\n2. {deliver}"
  swapped = "{second}\n\n{first}".replace("(A)", "#").replace("(B)", "(A)").replace("#", "(B)")
  expect not rearranged("{first}\n\n{second}{clauses}", swapped + clauses).contains("moved 1>1")
}

test "a heading in capitals may end in a full stop" {
  text = "SELLER.\n\n1. We pack pumps.\n<. We label boxes.\n\nBUYER.\n\n>. You sign."
  sent = text.replace("<", "2. {insure}\n3").replace(">", "4. {pay}\n5")
  expect rearranged(sent, text.replace("<", "2").replace(">", "3. {pay}\n4. {insure}\n5"))
    .contains("moved 2>4")
}
