import ./helpers { made_up_word }

// Shows the edits as "old>new", then each renumbered reference with ~ and each redirected with !.
fn found(sent: Str, returned: Str) -> Text {
  result = compare(draft.read(sent), draft.read(returned))
  edits = result.edits.map(change => {
    "{words.join(result.sent.words_at(change.was.changed))}>{words.join(result.returned.words_at(change.now.changed))}"
  })

  renumbered = result.renumbered.map(pair => "~{result.returned.token_text(pair.returned)}")
  redirected = result.redirected.map(pair => "!{result.returned.token_text(pair.returned)}")
  (edits + renumbered + redirected).join("|")
}

const cap = "Liability is capped at the price."
const law = "English law governs."
const audit = "Audits are yearly."

test "wrapping and typography aren't edits" {
  expect found("1. The “Buyer” pays\nthe price.", "1.   The \"Buyer\"\r\npays the price.\r\n") == ""
}

test "the tabs of a table are only spacing" {
  table_text = "1. Definitions\n1.1 In these terms:\nBusiness Day\ta day other than a Sunday.\nGoods\tthe new pumps.\nSite\tLeeds.\n2. {law}"
  spaced = table_text.replace("\t", " ")
  expect found(table_text, spaced) == "" and found(spaced, table_text) == ""
  expect found("1. The Buyer\tpays.", "1.\tThe Buyer pays.") == ""
}

test "a figure at the start of a wrapped line is an edit" {
  expect found(
    "1. Pay the price within\n2 Business Days.",
    "1. Pay the price within\n3 Business Days.",
  ) == "2>3"
}

test "a reference that follows its clause is harmless" {
  expect found("1. See clause 2.\n2. {cap}", "1. See clause 3.\n2. {audit}\n3. {cap}")
    == ">{audit}|~3"
}

test "a reference that's left behind is flagged" {
  sent = "1. See clause 2.\n2. {cap}\n3. {law}"
  expect found(sent, "1. See clause 2.\n2. {law}\n3. {cap}") == "!2"
  expect found(sent, "1. See clause 2.\n2. {law}") == "{cap}>|!2"
  expect found(sent, "1. See clause 2.\n3. {law}") == "{cap}>|!2"
  expect found(sent, sent + "\n2. {audit}") == ">2. {audit}|!2"
}

test "a reference that pointed nowhere is flagged only once it points somewhere" {
  expect found("1. See clause 2.", "1. See clause 2.") == ""
  expect found("1. See clause 2.", "1. See clause 2.\n2. {cap}") == ">{cap}|!2"
}

test "a reference that's changed to another clause is an edit" {
  expect found("1. See clause 2.\n2. {cap}\n3. {law}", "1. See clause 3.\n2. {cap}\n3. {law}")
    == "2>3"
}

test "a section of another document doesn't follow our numbering" {
  name = each("Companies Act", "Lease")
  expect found(
    "1. See section 2 of the {name}.\n2. {cap}\n3. {law}",
    "1. See section 3 of the {name}.\n2. {law}\n3. {cap}",
  ) == "2>3"
}

test "a reference to a clause that was split is flagged if it loses a piece" {
  sent = "1. See clause 2.\n2. {cap} Nothing limits claims for fraud."
  expect found(sent, "1. See clause 2.\n2. {cap}\n3. Nothing limits claims for fraud.") == "!2"
  expect found(sent, "1. See clause 2.\n2. {cap}\n2.1 Nothing limits claims for fraud.") == ""
}

test "a reference is flagged when the items inside a paragraph are relettered" {
  expect found(
    "1. See clause 2(b).\n2. The cap excludes claims for (a) fraud, (b) death.",
    "1. See clause 2(b).\n2. The cap excludes claims for (a) fraud, (b) tax, (c) death.",
  ).ends_with("|!2(b)")
}

test "a reference in a sentence that's carried elsewhere is still checked" {
  carried = "This is subject to clause 3."
  first = "The Buyer shall pay every invoice in pounds."
  second = "The Seller shall deliver all goods by road."
  expect found(
    "1. {first} {carried}\n2. {second}\n3. {cap}\n4. {law}",
    "1. {first}\n2. {second} {carried}\n3. {law}\n4. {cap}",
  ) == "{carried}>|>{carried}|!3"
}

test "each reference in a long list that's left behind is flagged" {
  list = "See clauses 2, 3, 4, 5 and 6"
  expect found(
    "1. {list} now.\n2. Aa.\n3. Bb.\n4. Cc.\n5. Dd.\n6. Ee.",
    "1. {list} later.\n2. {audit}\n3. Aa.\n4. Bb.\n5. Cc.\n6. Dd.\n7. Ee.",
  ) == "now>later|>{audit}|!2|!3|!4|!5|!6"
}

// Each way to write a reference that NOTES.md gives, with # for the number.
const reference_forms: List<Text> = [
  "A breach of clause # lets it end.",
  "A breach of Section # lets it end.",
  "A breach of para. # lets it end.",
  "A breach of Article # lets it end.",
  "A breach of Art. # lets it end.",
  "A breach of art # lets it end.",
  "A breach of Condition # lets it end.",
  "A breach of condition # lets it end.",
  "A breach of Condition # of these Conditions lets it end.",
  "A breach of Conditions 9 and # lets it end.",
  "A breach of Condition\n# lets it end.",
  "A breach of Art.\n# lets it end.",
  "It is subject to #.",
  "Subject to # Units may be sold.",
  "A breach of # above lets it end.",
  "On a breach of # (Cap) above the Buyer may leave.",
  "The duties in # and 9.1 above survive.",
  "It overrides # below.",
  "Clauses 9 and # bind the Buyer.",
  "Clauses 8 (Terms and Fees), 9 and # bind the Buyer.",
  "Clause 9 and # shall survive.",
  "Clause 9 and # (Cap) bind the Buyer.",
  "Clause 9 and # of this Agreement bind the Buyer.",
  "It pays the rate in clause # per day.",
  "They agree that clause # limits claims.",
  "Sums due under # are paid yearly.",
  "Under # the Buyer may leave.",
  "Rights under # arise now.",
]

// Returns what's found when clause 2.1 becomes 2.2, and # goes from `was` to `now`.
fn after_insertion(form: Str, was: Str, now: Str) -> Text {
  found(
    "1. {form.replace("#", was)}\n2. Terms\n2.1 {cap}",
    "1. {form.replace("#", now)}\n2. Terms\n2.1 {audit}\n2.2 {cap}",
  )
}

test "however a reference is written, it's flagged if left behind and harmless if updated" {
  form = each(reference_forms)
  expect after_insertion(form, "2.1", "2.1") == ">{audit}|!2.1"
  expect after_insertion(form, "2.1", "2.2") == ">{audit}|~2.2"
  expect after_insertion(form, "2.1", "2.9") == "2.1>2.9|>{audit}"
}

test "a figure that changes in step with the numbering is still an edit" {
  form = each(
    "Interest runs at # above base rate.",
    "Interest runs at # above the lender's own rate.",
    "It has a margin of # above or below the index.",
    "It is stored at # below zero.",
    "The Seller may charge # above list prices.",
    "It applies if the index is # above.",
    "It costs £# above.",
    "Keep it in good condition # years.",
    "Keep in good condition # miles of road.",
    "Keep in good condition # hectares.",
    "We may vary these Conditions # times a year.",
    "It is state of the art. # litres are needed.",
    "Each crate weighs under # tonnes.",
  )
  expect after_insertion(form, "2.1", "2.2") == "2.1>2.2|>{audit}"
}

test "a number that may be a reference or a figure is flagged if it's left behind" {
  expect after_insertion("As stated in # above the Buyer pays.", "2.1", "2.1") == ">{audit}|!2.1"
}

test "a plain figure isn't flagged when the clause with its number moves" {
  form =
    each("It runs at # above base rate.", "It costs £# above.", "Keep in good condition # years.")
  expect after_insertion(form, "2.1", "2.1") == ">{audit}"
}

test "a clause may be headed by the noun that refers to it" {
  noun = each("Clause", "Article", "Art.", "Condition")
  start = "{noun} 1 It is limited by {noun} 2.\n"
  expect found("{start}{noun} 2 {cap}", "{start}{noun} 2 {audit}\n{noun} 3 {cap}") == ">{audit}|!2"
}

test "a range that's renumbered to leave a clause out is an edit" {
  expect found(
    "1. See clauses 2 to 4.\n2. {cap}\n3. {law}\n4. {audit}",
    "1. See clauses 2 to 3.\n2. {cap}\n3. {audit}\n4. {law}",
  ) == "4>3"
}

test "an attachment is the same to a reference, however it's numbered" {
  noun = each("Exhibit", "Schedule", "Annex", "Appendix", "Attachment")
  (one, two) = each(
    ("1", "2"),
    ("A", "B"),
    ("A-1", "A-2"),
    ("A", "A-1"),
    ("A-1", "A"),
    ("A-1", "B-2"),
    ("1-A", "1-B"),
    ("1-1", "1-2"),
    ("2.1-a", "2.1-b"),
    ("II-1-1", "II-1-2"),
    ("SOW-1", "SOW-2"),
  )
  heading = each("\n", " - Terms\n", "\tTerms\n")
  text = "1. Prices are in {noun} ?.\n\n{noun} {one}{heading}<\n\n{noun} {two}\n>"
  sent = text.replace("?", one).replace("<", cap).replace(">", law)
  swapped = "1. Prices are in {noun} ?.\n\n{noun} {one}\n{law}\n\n{noun} {two}{heading}{cap}"
  expect found(sent, swapped.replace("?", one)) == "!{one}"
  expect found(sent, swapped.replace("?", two)) == "~{two}"
  expect found(sent, sent.replace("in {noun} {one}", "in {noun} {two}")) == "{one}>{two}"
}

// Places where a figure follows words that could lead to a clause's number. The unit goes at the ?.
const figure_forms: List<Text> = [
  "Send the notice under clause 1 and # ? of it.",
  "Send the notice under Schedule 1 or # ? of it.",
  "Send it under clauses 1 and 9 and # ? of it.",
  "Send it under clauses 8 to 9, # ? being kept.",
  "Send it under clause 1 and # to 9 ? of it.",
  "Send it under clause 1 and #-? of it.",
  "Send it under clause 1 and # (two) ? of it.",
  "Under clause 1, # ? are due.",
  "Under this clause # ? are due.",
  "For each paragraph # ? are due.",
  "It covers any plot under # ?.",
  "It is subject to # ? of tax.",
  "The count of ? must stay under #.",
]

test "a figure is never a renumbered reference, whatever it counts" (
  letters: [u8; 5],
  is_capitalized: Bool,
) {
  made_up = made_up_word(letters)
  unit = if is_capitalized { words.capitalized(made_up) } else { made_up }
  for form in figure_forms {
    expect after_insertion(form.replace("?", unit), "2.1", "2.2") == "2.1>2.2|>{audit}"
  }
}

test "a clause's own number is a reference after \"this clause\", unless a unit follows" {
  (rest, outcome) = each(("limits claims", "~2"), ("days' notice is due", "1>2"))
  expect found("1. In this clause 1 {rest}.", "1. {audit}\n2. In this clause 2 {rest}.")
    == ">{audit}|{outcome}"
}

test "a reference is checked wherever its words are carried, however few they are" {
  carried = each(
    "See clause 3.",
    "Clause 3 applies.",
    "(see clause 3)",
    "subject to clause 3",
    "This is subject to clause 3 in every case.",
  )
  pay = ["The Buyer shall pay every invoice in pounds.", "Late sums bear interest at base rate."]
  deliver = ["The Seller shall deliver all goods by road.", "Each crate needs a printed label."]
  var from = pay.map(text => copy text), to = deliver.map(text => copy text)
  from.insert(each(0..3), carried)
  to.insert(each(0..3), carried)
  sent = "1. {from.join(" ")}\n2. {deliver.join(" ")}\n3. {cap}\n4. {law}"
  start = "1. {pay.join(" ")}\n2. {to.join(" ")}\n"
  expect found(sent, "{start}3. {law}\n4. {cap}").ends_with("|!3")
  expect not found(sent, "{start}3. {cap}\n4. {law}").contains("!")
  expect not found(sent, "{start.replace("3", "4")}3. {law}\n4. {cap}").contains("!")
}

// Returns the references that are flagged when a short passage jumps over a longer one.
fn after_jump(passage: Str, was: Str, now: Str) -> List<Text> {
  long = "The Buyer shall pay every invoice in pounds to the Seller's bank by the end of each month, and shall keep a record of all such payments."
  found("1. {passage} {long}\n{was}", "1. {long} {passage}\n{now}")
    .split('|')
    .filter(part => part.starts_with("!"))
    .map(part => copy part)
}

test "references with one number in a moved passage are told apart" {
  rest = "2. {cap}\nSchedule 2\n{law}"
  expect after_jump("See clause 2 or else Schedule 2.", rest, rest).is_empty()
  expect after_jump(
    "See clauses 2 to 4, most of all clause 2 or else clause 4.",
    "2. {cap}\n3. {law}\n4. {audit}\n5. Notices go by post.",
    "2. {cap}\n3. Notices go by post.\n4. {audit}\n5. {law}",
  ) == ["!2"]
}

test "a reference is flagged in a nested item, after any title, and after a short plural" {
  form = each("clause #(b)(i)", "clauses 1 (Fees for 2027) and #", "paras. 1 and #")
  items = "The cap excludes (a) fraud, (b) loss by (i) fire or (ii) flood."
  start = "1. See {form.replace("#", "2")}.\n"
  expect found("{start}2. {items}\n3. {law}", "{start}2. {law}\n3. {items}").starts_with("!2")
}

test "a heading may have its title in brackets" {
  text = "1. See Schedule 1.\n\nSchedule 1 <\n\nSchedule 2 >"
  (first, second) = ("(Cap)\n{cap}", "(Law)\n{law}")
  expect found(
    text.replace("<", first).replace(">", second),
    text.replace("<", second).replace(">", first),
  ) == "!1"
}

test "items inside a paragraph that start alike are told apart" {
  loss = "any loss that arises out of a"
  expect found(
    "1. See clause 2(a).\n2. It covers (a) {loss} fire, (b) {loss} flood.",
    "1. See clause 2(a).\n2. It covers (a) {loss} flood, (b) {loss} fire.",
  ).ends_with("|!2(a)")
}

table Noun | text: Str {
  clauses  | "clauses"
  sections | "Sections"
  paras    | "paras."
  secs     | "secs."
  cls      | "cls."
}

table Title | text: Str {
  untitled  | ""
  plain     | " (Scope)"
  lower     | " (scope of work)"
  dated     | " (Fees for 2027)"
  quoted    | " (\"Scope\")"
  square    | " [Scope]"
}

table Item | marks: Str {
  whole    | ""
  letter   | "(b)"
  nested   | "(b)(ii)"
  deep     | "(b)(ii)(A)"
}

test "however a list of references is put together, its last one is followed" (
  noun: Noun,
  title: Title,
  item: Item,
) {
  items =
    "The cap excludes (a) fraud, (b) loss by (i) fire or (ii) flood from (A) rain or (B) tides."
  start = "1. See {noun.text} 1{title.text} and #{item.marks}.\n"
  sent = "{start.replace("#", "2")}2. {items}\n3. {law}"
  expect found(sent, "{start.replace("#", "2")}2. {law}\n3. {items}") == "!2{item.marks}"
  expect found(sent, "{start.replace("#", "3")}2. {law}\n3. {items}") == "~3{item.marks}"
}

type Position = Int where 0 <= it <= 2

test "an item inside a paragraph is flagged just when another has its letter" (
  shared_words: u8,
  cited: Position,
  a: Position,
  b: Position,
) {
  var perils: List<Text> = ["fire", "flood", "war"]
  lead = "very ".repeat(Int(shared_words) % 12)
  text = "1. See clause 2({"abc"[cited..cited + 1]}).\n2. It covers (a) {lead}<, (b) {lead}=, (c) {lead}>."
  sent = text.replace("<", perils[0]).replace("=", perils[1]).replace(">", perils[2])
  perils.swap(a, b)
  returned = text.replace("<", perils[0]).replace("=", perils[1]).replace(">", perils[2])
  expect found(sent, returned).contains("!") == (a != b and (cited == a or cited == b))
}

test "a figure at the end of its phrase isn't a renumbered reference" {
  form = each(
    "The Buyer shall keep a ratio under #.",
    "Keep leverage under # at all times.",
    "The margin is set at # above.",
    "Pay what is due under clause 1 and # of the price.",
  )
  expect after_insertion(form, "2.1", "2.2") == "2.1>2.2|>{audit}"
}

test "a bare number is only a sure reference after words that call for a clause" (
  letters: [u8; 5],
) {
  made_up = made_up_word(letters)
  ending = each(".", ", or pay.", " in every case.", " and the rest.")
  for form in [
    "Keep the ? under #",
    "It is ? at # above",
    "It has a ? of # below",
    "It may ? by # above",
  ] {
    expect after_insertion(form.replace("?", made_up) + ending, "2.1", "2.2") == "2.1>2.2|>{audit}"
  }

  for form in [
    "Pay any ? due under #",
    "It keeps its rights under #",
    "Do the ? described at # above",
  ] {
    text = form.replace("?", made_up) + ending
    expect after_insertion(text, "2.1", "2.1") == ">{audit}|!2.1"
    expect after_insertion(text, "2.1", "2.2") == ">{audit}|~2.2"
  }
}

// Lists in which a number with a dot follows a reference with a dot. The next word goes at the ?.
const dotted_lists: List<Text> = [
  "Nothing in clause 9.1 or # ? it.",
  "Nothing in Section 9.1(a) and # ? it.",
  "Nothing in clause 9.1, 9.2 or # ? it.",
  "Nothing in clause 9.1 (supply of goods) or # ? it.",
  "Nothing in clauses 9.1 and 9.2 and # ? it.",
  "Pursuant to 9.1 and # ? it.",
]

test "after a reference with a dot, a number with a dot is one too, whatever word follows" (
  letters: [u8; 5],
  is_capitalized: Bool,
) {
  made_up = made_up_word(letters)
  word = if is_capitalized { words.capitalized(made_up) } else { made_up }
  for form in dotted_lists {
    expect after_insertion(form.replace("?", word), "2.1", "2.2") == ">{audit}|~2.2"
    expect after_insertion(form.replace("?", word), "2.1", "2.1") == ">{audit}|!2.1"
    expect after_insertion(form.replace("?", word), "2.1", "2.9") == "2.1>2.9|>{audit}"
  }
}

test "a known unit makes an amount of it, however that's written" {
  unit = each(
    " days",
    " Business Days",
    " clear days",
    "-day",
    "-tonne",
    "%",
    " per cent",
    " USD",
    " Tonnes",
    " or 3.5 days",
    " (two) days",
    " above base rate",
  )
  expect after_insertion(each(dotted_lists).replace(" ?", unit), "2.1", "2.2") == "2.1>2.2|>{audit}"
}

test "a number with a dot isn't a sure reference after one that may be a figure" {
  form = each("Keep it under 9.1 or # hectares.", "See clause 9 and 9.1 or # hectares.")
  expect after_insertion(form, "2.1", "2.2") == "2.1>2.2|>{audit}"
}

// Two parts of a contract, at the < and the >, that both number their clauses from 1. The ? is a
// reference into the second.
table Parts | form: Str {
  schedule  | "<4. ?\n\nSchedule 1 - Fees\n>"
  own       | "<\nSchedule 1 - Fees\n>4. ?"
  own_part  | "<\nSchedule 1 - Fees\nPart A\n>4. ?"
  part      | "<4. ?\n\nSchedule 1 - Fees\nPart A\n>"
  bare      | "<4. ?\n\nTHE SCHEDULE\n\n>"
  article   | "Article I\n<4. ?\nArticle II\n>"
}

const qualified: List<(Parts, Text)> = [
  (:own, "Clause # of this Schedule survives."),
  (:own, "Nothing limits clause # of this schedule."),
  (:own, "Clause # in this Schedule survives."),
  (:own_part, "Clause # of this Part survives."),
  (:own_part, "Clause # of Part A of this Schedule survives."),
  (:schedule, "Paragraph # in Schedule 1 survives."),
  (:schedule, "Nothing limits paragraph # in Schedule 1."),
  (:schedule, "Schedule 1, Section # survives."),
  (:schedule, "The fees in Schedule 1 (Fees), clause # are fixed."),
  (:schedule, "Paragraph # of the Schedule survives."),
  (:part, "Schedule 1, Part A, paragraph # survives."),
  (:part, "Section # in Part A of Schedule 1 survives."),
  (:part, "Schedule 1, paragraph # of Part A survives."),
  (:bare, "Paragraph # of the Schedule survives."),
  (:article, "Article II, Section # survives."),
  (:article, "It is subject to Article II, Section # of this Agreement."),
]

const main_clauses: List<Text> = [cap, law, audit]
const fee_clauses: List<Text> = ["Hosting is monthly.", "Support costs £500.", "Travel is at cost."]

fn numbered(clauses: [Text], order: [Int]) -> Text {
  List.filled_by(order.size, at => "{at + 1}. {clauses[order[at]]}\n").join("")
}

fn in_parts(parts: Parts, reference: Str, number: Int, main: [Int], fees: [Int]) -> Text {
  parts.form
    .replace("?", reference.replace("#", "{number}"))
    .replace("<", numbered(main_clauses, main))
    .replace(">", numbered(fee_clauses, fees))
}

fn swapped(pair: (Position, Position)) -> List<Int> {
  var order: List<Int> = [0, 1, 2]
  order.swap(pair.0, pair.1)
  order
}

test "a reference into one part of a contract goes by that part's numbers, and no other's" (
  cited: Position,
  in_main: (Position, Position),
  in_fees: (Position, Position),
  written: Position,
) {
  (main, fees) = (swapped(in_main), swapped(in_fees))
  for (parts, form) in qualified {
    outcome = found(
      in_parts(parts, form, cited + 1, [0, 1, 2], [0, 1, 2]),
      in_parts(parts, form, written + 1, main, fees),
    )

    expect outcome == match (written == cited, fees[written] == cited) {
      (true, true) => ""
      (true, false) => "!{written + 1}"
      (false, true) => "~{written + 1}"
      (false, false) => "{cited + 1}>{written + 1}"
    }
  }
}

test "a reference with two readings is flagged if either changes" (
  first: (Position, Position),
  second: (Position, Position),
) {
  (text, reference) = each(
    ("1. ?\nSchedule 1\n<Schedule 2\n>", "Paragraph 2 of the Schedule survives."),
    ("<4. ?\nSchedule 1\n>", "Schedule 1, clause 2 and clause 9 survive."),
    ("<4. ?\nSchedule 1\n>", "Schedule 1, clauses 2 and 9 survive."),
    ("<4. ?\nSchedule 1\n>", "Subject to Schedule 1, clause 2 survives."),
    ("<4. ?\nSchedule 1\n>", "List the goods under clause 2 in Schedule 1."),
  )
  sent = text.replace("?", reference)
  original: List<Int> = [0, 1, 2]
  expect found(
    sent
      .replace("<", numbered(main_clauses, original))
      .replace(">", numbered(fee_clauses, original)),
    sent
      .replace("<", numbered(main_clauses, swapped(first)))
      .replace(">", numbered(fee_clauses, swapped(second))),
  ) == if swapped(first)[1] == 1 and swapped(second)[1] == 1 { "" } else { "!2" }
}

test "an item is looked for in the clause that's cited with it" {
  reference =
    each("clause 1, paragraph (b)", "clause 1, sub-clause (b)", "paragraph (b) in clause 1")
  gap = each("\n", " ")
  text = "1. We shall:{gap}(a) <;{gap}(b) >;\n2. You shall:\n(a) pay;\n(b) obey {reference}."
  expect found(
    text.replace("<", "pack pumps").replace(">", "insure crates"),
    text.replace("<", "insure crates").replace(">", "pack pumps"),
  ).ends_with("!(b)")
}

test "a range in \"the Schedule\" is a range in each schedule, and nothing between them" {
  text = "1. Paragraphs 1 to 3 of the Schedule survive.\nSchedule 1\n<Schedule 2\n{numbered(fee_clauses, [0, 1, 2])}"
  four = main_clauses + ["Notices go by post."]
  sent = text.replace("<", numbered(four, [0, 1, 2, 3]))
  expect found(sent, text.replace("<", numbered(four, [0, 3, 2, 1]))) == "!1"
  expect not found(sent, text.replace("<", numbered(four, [0, 1, 2]))).contains("!")
}

test "a paragraph of a schedule that isn't in the draft doesn't follow our numbering" {
  expect after_insertion("See paragraph # of the Schedule.", "2.1", "2.2") == "2.1>2.2|>{audit}"
}

test "a clause that's listed after a schedule is still the main agreement's" {
  form = each("Schedule 1, clause # survive.", "See Schedule 1, clause # and clause 9.")
  expect after_insertion(form, "2.1", "2.1") == ">{audit}|!2.1"
  expect after_insertion(form, "2.1", "2.2") == ">{audit}|~2.2"
}

test "two schedules that exchange a paragraph change both readings of \"the Schedule\"" {
  text = "1. See paragraph 1 of the Schedule.\nSchedule 1 - Fees\n1. <\nSchedule 2 - Rules\n1. >"
  sent = text.replace("<", cap).replace(">", law)
  expect found(sent, text.replace("<", law).replace(">", cap)).ends_with("!1")
}
