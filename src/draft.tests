// Shows each clause as its number, or ¶, with a > for each ancestor.
fn shape(text: Str) -> Text {
  draft = read(text)
  List
    .filled_by(draft.clauses.size, at => {
      number = draft.clauses[at].number
      ">".repeat(draft.lineage(at).size - 1) + if number == "" { "¶" } else { number }
    })
    .join(" ")
}

test "clauses nest by their numbers" {
  expect shape(
    "Title\n\n1. Scope\n1.1 It covers:\n(a) goods:\n(i) new; and\n(ii) used;\n(b) work.\n2. Fees"
  ) == "¶ 1 >1.1 >>1.1(a) >>>1.1(a)(i) >>>1.1(a)(ii) >>1.1(b) 2"
  expect shape("ARTICLE I\nSection 1.01 Terms.\nARTICLE II\nSection 2.01 Price.")
    == "Article I >1.01 Article II >2.01"
  expect shape("1 Scope\n2 Fees\nSchedule 1\nPart A\n1. Rates\nPart B\n1. Costs")
    == "1 2 Schedule 1 >Part A >>1 >Part B >>1"
}

test "the numbering may have gaps and insertions" {
  expect shape("4. Fees\n4.1 One.\n4.3 Three.\n4.3A More.\n7. Law") == "4 >4.1 >4.3 >4.3A 7"
}

test "(i) after (h) is a letter unless (ii) follows" {
  start = "1. List:\n" + "abcdefgh".char_list().map(letter => "({letter}) thing;\n").join("")
  expect shape(start + "(i) thing;\n(j) thing.").ends_with(">1(h) >1(i) >1(j)")
  expect shape(start + "(i) thing;\n(ii) thing.").ends_with(">1(h) >>1(h)(i) >>1(h)(ii)")
}

test "the end of a sentence after a list belongs to the lead-in" {
  expect shape("1. If:\n\n(a) it rains; or\n\n(b) it snows,\n\nwork stops.") == "1 >1(a) >1(b) >¶"
}

test "a wrapped line that starts with a figure or a reference isn't a clause" {
  rest = each(
    "pay within\n2 Business Days.",
    "comply with clause\n1.2. It must.",
    "comply with clauses 3 and\n1.2. It must.",
    "pay at a rate of\n1.2 Times the base.",
    "write to:\n2 High Street",
    "pay within one\n(1) day.",
    "follow the terms in\nSchedule 1.",
  )

  expect shape("1. Fees\n1.1 The Buyer shall {rest}") == "1 >1.1"
}

test "an item that's lettered inside a sentence may start a line" {
  expect shape("1. It applies if (1) it rains, and\n(2) it is cold.") == "1"
}

test "a heading may end in a noun that references use" {
  expect shape("1. Delivery Schedule\n1.1 It is fixed.") == "1 >1.1"
}

test "a number that's out of order is compared as a word" {
  draft = read("4. Fees\n4.1 The ratio is:\n1.5 Widgets a box")
  expect words.join(draft.body(2)) == "1.5 Widgets a box"
}

test "the numbering picks up again after a jump" {
  draft = read("1. Fees\n9. Law\n2. Term\n3. Audit")
  expect draft.clauses.map(clause => clause.label) == ["1.", "9.", "", "3."]
}

test "a table of contents holds no clauses" {
  page = each("", " ..... 2", "\t2")
  expect shape("Contents\n1. Fees{page}\nSchedule 1 Rates{page}\n\n1. Fees\nSchedule 1 Rates")
    == "¶ ¶ ¶ 1 Schedule 1"
}

test "a table of contents isn't a table of definitions" {
  expect shape("(1) Acme\n(2) Bolt\n\n1.\tDefinitions\t1\n2.\tFees\t2\n\n1.\tDefinitions\n2.\tFees")
    == "(1) (2) ¶ ¶ 1 2"
}

test "a row that defines a Part isn't a heading" {
  expect shape("1. Definitions\nPart\tA Spare Part for the pump.\n2. Fees") == "1 >¶ 2"
}

table Line | text: Str {
  blank    | ""
  one      | "1. Fees"
  two      | "2 Term"
  nested   | "1.1 The Buyer shall pay:"
  deep     | "2.1.3 under clause"
  letter   | "(a) goods; and"
  next     | "(b) work."
  numeral  | "(i) new"
  bullet   | "- tax"
  schedule | "Schedule 1"
  contents | "Contents"
  prose    | "within 30 days."
}

test "every word is in one label or one body, and the clauses form a tree" (lines: List<Line>) {
  text = lines.map(line => line.text).join("\n")
  draft = read(text)
  var rebuilt = ""
  for at, clause in draft.clauses {
    rebuilt.add(clause.label + words.join(draft.body(at)))
    expect every word in clause.first..clause.end { draft.owners[word] == at }
    for other in 0..draft.clauses.size {
      expect draft.contains(other, at) == draft.lineage(at).has(other)
    }
  }

  expect rebuilt.replace(" ", "") == text.words().list().join("")
}

test "a heading may end in an everyday noun that references use" {
  expect shape("Terms and Conditions\n1. Quality and Condition\n1.1 it is new.") == "¶ 1 >1.1"
  expect shape("1. Sales are on these Conditions\n2. It is state of the art.\n4. Law") == "1 2 4"
}

test "a list of schedules with titles in brackets holds no headings" {
  list = "1. These apply:\nSchedule 1 (Fees)\nSchedule 2 (Rates)\n2. Law governs."
  expect shape("{list}\nSchedule 1 (Fees)\n1. Visits are free.") == "1 2 Schedule 1 >1"
}

test "a list in digits may follow a number, or start with a unit" {
  text = each(
    "1. Phase One\n(1) The Seller digs.\n(2) The Buyer pays.",
    "1. It covers:\n(1) work in Phase One\n(2) work in Phase Two",
    "1. Periods\n(1) Business Days are counted.\n(2) Months are not.",
  )
  expect shape(text) == "1 >1(1) >1(2)"
}

test "a heading that ends in lower case doesn't run on into what's under it" {
  expect shape("1. Seller's duties\n(a) deliver;\n(b) insure.") == "1 >1(a) >1(b)"
  expect shape("Schedule 1 - Spare parts\nPart A - Other parts\n1. Pumps.")
    == "Schedule 1 >Part A >>1"
  expect shape("4. Spare parts\n4.2 The Seller stocks them.") == "4 >4.2"
  expect shape("1 Scope\n2 Hours of work\n2.1 They are fixed.") == "1 2 >2.1"
}

test "a wrapped reference isn't a clause, if its number is still to come" {
  expect shape("1. Subject to clause\n1.1. These apply:\n1.1 Fees.") == "1 >1.1"
  expect shape("1. Fees\n1.1 A breach of clause\n2. It governs.\n1.2 Tax.\n2. Law")
    == "1 >1.1 >1.2 2"
}

test "the items of a list may all start with a unit" {
  expect shape(
    "1. The Seller shall record:\n1.1 Minutes of meetings\n1.2 Hours of work;\n1.3 Days off."
  ) == "1 >1.1 >1.2 >1.3"
}

test "a lead-in or heading with no number is taken out of the clause before it" {
  gap = each("\n\n", "\n", " ")
  expect shape("1. Duties\n\nWe shall:\n(a) sell;\n(b) pack.{gap}You shall:\n(a) pay.")
    == "1 >¶ >>1(a) >>1(b) >¶ >>1(a)"
  expect shape("1. We shall:\n(a) sell; and{gap}You shall:\n(b) pay.") == "1 >1(a) >¶ >>1(b)"
  expect shape("1. Duties\n1.1 We sell.{gap}You shall:\n1.2 pay.") == "1 >1.1 >¶ >1.2"
  expect shape("1. Sale\n1.1 We sell.{gap}YOUR DUTIES\n2. You pay.") == "1 >1.1 ¶ 2"
}

test "a clause keeps its own lead-in, its last cell and its last words" {
  expect shape("1. We sell. You shall:\n(a) pay.") == "1 >1(a)"
  expect shape("1. Rates follow.\n\nGold\n\nFree\n\n2. Law") == "1 >¶ >¶ 2"
  expect shape("1. We sell. Time is of the essence\n2. Law") == "1 2"
}
