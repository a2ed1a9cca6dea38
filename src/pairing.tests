// Shows each group as its old numbers, > and its new numbers.
fn paired(sent_text: Str, returned_text: Str) -> Text {
  sent = draft.read(sent_text)
  returned = draft.read(returned_text)
  pair(sent, returned).groups
    .map(group => {
      before = group.sent.map(clause => sent.clauses[clause].number).join("+")
      after = group.returned.map(clause => returned.clauses[clause].number).join("+")
      "{before}>{after}"
    })
    .join(" ")
}

const pay = "The Buyer shall pay each invoice within 30 days."
const deliver = "The Seller shall deliver the goods to the warehouse."
const insure = "The Seller shall maintain insurance against fire."

test "clauses are paired through renumbering, an insertion and a deletion" {
  expect paired("1. {pay}\n2. {deliver}", "1. {insure}\n2. {pay}") == ">1 1>2 2>"
}

test "a clause is paired through a move with an edit" {
  expect paired(
    "1. {pay}\n2. {deliver}\n3. {insure}",
    "1. {deliver}\n2. {insure}\n3. {pay.replace("30", "90")}",
  ) == "2>1 3>2 1>3"
}

test "another clause in the same place isn't the same clause" {
  expect paired("1. {pay}\n2. {deliver}", "1. {pay}\n2. {insure}") == "1>1 2> >2"
}

test "clauses that swap their figures stay in place" {
  form = "1. Buyer\n1.1 Notice takes A days.\n2. Seller\n2.1 Notice takes B days."
  expect paired(
    form.replace("A ", "30 ").replace("B ", "60 "),
    form.replace("A ", "60 ").replace("B ", "30 "),
  ) == "1>1 1.1>1.1 2>2 2.1>2.1"
}

test "a heading is known by what's under it" {
  expect paired("1. Payment\n1.1 {pay}", "1. Charges\n1.1 {pay}") == "1>1 1.1>1.1"
  expect paired("1. Buyer duties\n1.1 {pay}", "1. Seller duties\n1.1 {insure}") == "1> 1.1> >1 >1.1"
  expect paired("Schedule 1\n1. {pay}", "Schedule 1\n1. {insure}\nSchedule 2\n1. {pay}")
    == ">Schedule 1 >1 Schedule 1>Schedule 2 1>1"
}

test "a short item that's replaced in place is the same item" {
  expect paired("1. Sites:\n(a) Leeds;\n(b) London.", "1. Sites:\n(a) Leeds;\n(b) Paris.")
    == "1>1 1(a)>1(a) 1(b)>1(b)"
}

test "clauses that are only a number are paired" {
  expect paired("1.1\n(b)", "1.1\n(b)") == "1.1>1.1 1.1(b)>1.1(b)"
}

test "an empty draft pairs with nothing" {
  expect paired("", "") == ""
  expect paired("", "1. {pay}") == ">1"
}

test "a clause is paired with the list that it's split into or merged from" {
  whole = "1. The Seller shall deliver the goods, install them and train the staff.\n2. {pay}"
  list = "1. The Seller shall:\n(a) deliver the goods;\n(b) install them; and\n(c) train the staff.\n2. {pay}"
  expect paired(whole, list) == "1>1+1(a)+1(b)+1(c) 2>2"
  expect paired(list, whole) == "1+1(a)+1(b)+1(c)>1 2>2"
}

test "a split may repeat the subject" {
  expect paired(
    "1. The Seller shall deliver the goods and install them.",
    "1. The Seller shall deliver the goods.\n2. The Seller shall install them.",
  ) == "1>1+2"
}

test "a piece of a split may move ahead of the rest" {
  expect paired("1. {pay}\n2. {deliver} {insure}", "1. {insure}\n2. {pay}\n3. {deliver}")
    == "1>2 2>3+1"
}

test "a copy of a clause isn't a piece of it" {
  expect paired("1. {insure}", "1. {insure}\n2. {insure.replace("Seller", "Buyer")}") == "1>1 >2"
}
