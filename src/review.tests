import ./words

type Place = Int where 0 <= it <= 3

type Section = Int where 0 <= it <= 2

// The # is an item's position, and the @ its letter.
table Marks | form: Str {
  letters   | "(@)"
  digits    | "(#)"
  decimals  | "1.1.#"
  bullets   | "-"
}

const losses: List<Text> = ["late delivery of pumps", "hidden defects", "damage to any property"]

// ---- What comes first, and what's clear ----

test "undisclosed edits are sorted by what's at stake" {
  sent = "1. We met in Leeds.\n2. The Seller shall insure the goods.\n3. Pay within 30 days.\n4. The price is £5.\n5. The fee is £1."
  returned = sent
    .replace("Leeds", "York")
    .replace("shall", "may")
    .replace("30", "60")
    .replace("£5", "£6")
    .replace("£1", "£2")
  reviewed = review(sent, returned, "Clause 5: £1 changed to £2")
  expect reviewed.findings.major.map(finding => finding.stake) == [:amount, :deadline, :obligation]
  expect reviewed.findings.minor.map(finding => finding.stake) == [:wording]
  expect reviewed.findings.disclosed.map(finding => finding.change) == [4]
  expect not reviewed.is_clear()
}

test "a redirected reference isn't clear, whatever the list says" {
  sent = "1. See clause 2.\n2. Liability is capped."
  list = "New clause 2. The reference to clause 2 in clause 1 is intended."
  reviewed = review(sent, "1. See clause 2.\n2. Audits are yearly.\n3. Liability is capped.", list)
  expect reviewed.findings.disclosed.size == 1 and not reviewed.is_clear()
  expect review(sent, "1. See clause 3.\n2. Audits are yearly.\n3. Liability is capped.", list)
    .is_clear()
}

// ---- A clause's number, or a figure ----

test "a figure that starts a line isn't renumbered" {
  (sent, was, now) = each(
    ("4. Fees\n4.1 The fee per unit is USD\n4.50 plus tax.\n5. Law", "4.50", "4.95"),
    ("1. Term\n1.1 It ends on June\n15. Renewal is by consent.\n2. Law", "15", "30"),
    ("1. Fees\n1.1 The multipliers are:\n1.5\tWeekends\n1.75\tHolidays\n2. Law", "1.75", "1.95"),
    ("1. Fees are below.\nSchedule 1\n10.50 Standard rate\n20.75 Premium rate", "10.50", "19.50"),
  )
  expect review(sent, sent.replace(was, now), "").findings.major.size == 1
}

// Layouts that put a figure at the start of a line, in clause 4.1 or in a schedule after it.
const figure_lines: List<Text> = [
  "The fee per unit is USD\n# plus tax.",
  "The fee per unit is GBP\n#. Tax is extra.",
  "The fee per unit is:\n# plus tax.",
  "The multiplier is:\n\n# Times the base fee.",
  "The rates are:\nWeekdays\n#\tPer visit",
  "The rates follow.\nSchedule 1 Rates\n# Standard rate",
]

// Neither could be the next clause's number, which nothing would tell from a figure.
type Whole = Int where 7 <= it <= 120
type Fraction = Int where 3 <= it <= 99
type Figure = whole(Whole) | decimal(Whole, Fraction) | in_section(Fraction)

fn written(figure: Figure) -> Text {
  match figure {
    :whole(whole) => "{whole}"
    :decimal(whole, fraction) => "{whole}.{fraction}"
    :in_section(fraction) => "4.{fraction}"
  }
}

test "a changed figure is an edit, wherever the line breaks" (was: Figure, now: Figure) {
  for form in figure_lines {
    text = "4. Fees\n4.1 {form}\n"
    reviewed = review(text.replace("#", written(was)), text.replace("#", written(now)), "")
    expect reviewed.is_clear() == (was == now)
  }
}

test "a figure in brackets that starts a line isn't relettered" {
  sent = "1. The Buyer shall pay within One\n(1) Business Day of delivery."
  reviewed = review(sent, sent.replace("(1)", "(3)"), "")
  expect reviewed.findings.major.map(finding => finding.stake) == [:deadline]
}

// Places for a figure in brackets, at the #, after a break at the |. It's spelled out at the @.
const bracketed_figures: List<Text> = [
  "1. The Buyer shall pay within @|# Business Days of delivery.",
  "1. THE BUYER SHALL PAY WITHIN @|# DAYS.",
  "1. The Seller shall deliver @|# Pumps each week.",
  "1. The Buyer shall pay within the Grace Period|# days after delivery.",
  "1. The Buyer shall:\n(1) pay within @|# Business Days; and\n(2) collect the goods.",
  "1. The Seller shall:\n(1) deliver @|# Pumps; and\n(2) insure them.",
]

type Count = Int where 1 <= it <= 5

test "a changed figure in brackets is one edit, wherever the line breaks" (was: Count, now: Count) {
  spelled = ["One", "Two", "Three", "Four", "Five"][was - 1]
  word = each(copy spelled, spelled.lower_ascii(), spelled.upper_ascii())
  gap = each(" ", "\n")
  for form in bracketed_figures {
    text = form.replace("@", word)
    sent = text.replace("|", gap).replace("#", "({was})")
    reviewed = review(sent, text.replace("|", "\n").replace("#", "({now})"), "")
    edits = if was == now { 0 } else { 1 }
    expect reviewed.compared.edits.size == edits and reviewed.findings.major.size == edits
    expect reviewed.compared.shifts.is_empty()
  }
}

test "a quantity that changes in step with the numbering is still an edit" {
  unit = each("Business Days", "Hours", "Minutes", "Hours per visit")
  layout = each(
    "We reply within:\n\nGold\n\n? {unit}\n\nSilver\n\n9 {unit}",
    "We reply within:\nGold\n? {unit}",
    "We shall reply within\n? {unit}.",
    "The time to reply is:\n\n? {unit}.",
  )
  (was, now) = each(("1.2", "2.2"), ("2", "3"))
  sent = "1. Support\n1.1 {layout.replace("?", was)}"
  returned = "1. Notices go by post.\n2. Support\n2.1 {layout.replace("?", now)}"
  expect review(sent, returned, "New clause 1").findings.major.size == 1
}

test "a clause that's deleted without renumbering is the only edit" (gone: Place, size: Place) {
  jobs = [
    "pack crates", "paint fences", "audit ledgers", "train staff", "clear waste", "mend roofs",
  ]
  stop = each(".", ";")
  all = List.filled_by(6, at => "4.{at + 1} We {jobs[at]}{stop}\n")
  kept = all[..gone] + all[min(gone + size, 6)..]
  compared = review("4. Work\n{all.join("")}5. Law", "4. Work\n{kept.join("")}5. Law", "").compared
  expect compared.edits.size == 6 - kept.size
  expect compared.edits.all(change => change.kind == :deleted_clause)
}

// Words that the reader looks for at the end of a line, or straight after a number.
const telling_words: List<Text> = [
  "parts", "schedule", "articles", "clause", "conditions", "in", "to", "by", "of", "terms",
  "minutes", "hours", "business days", "months", "may", "sterling", "per diem", "working hours",
]

// The ? is one of those words, and the ! is the same with a capital. The # is the section's number.
table Opening | form: Str {
  short       | "#. Spare ?\n#.1 The Seller shall:"
  hyphenated  | "#. Step-?\n#.1 The Seller shall:"
  long        | "#. What the Seller must do about the supply of ?\n#.1 The Seller shall:"
  wrapped     | "#. Delivery and\npayment ?\n#.1 The Seller shall:"
  lower_case  | "#. Spare ?\n#.1 the Seller shall:"
  unnumbered  | "\nSpare-?\n#. Supply\n#.1 The Seller shall:"
  undivided   | "#. Supply\n#.1 Stock of spare-?"
  first_word  | "#. Supply\n#.1 ! apart, the Seller shall:"
  title       | "#. Supply\n#.1 !\nThe Seller shall:"
  section     | "#. !\n#.1 The Seller shall:"
}

const duties: List<Text> = [
  "deliver the goods", "insure every crate", "send a catalogue", "keep full records",
]

fn with_opening(opening: Text, section: Int, order: [Int], cited: Int) -> Text {
  above = ["1. Notices go by post.\n", "2. English law governs.\n"][..section - 1].join("")
  items = List.filled_by(4, at => "({"abcd"[at..at + 1]}) {duties[order[at]]};\n").join("")
  survival = "{section + 1}. Clause #.1({"abcd"[cited..cited + 1]}) survives."
  "{above}{opening}\n{items}{survival}".replace("#", "{section}")
}

test "whatever a clause's heading or first word, a reference is flagged just if it's redirected" (
  opening: Opening,
  pick: u8,
  swapped: (Place, Place),
  cited: Place,
) {
  word = telling_words[Int(pick) % telling_words.size]
  text = opening.form.replace("?", word).replace("!", words.capitalized(word))
  original: List<Int> = [0, 1, 2, 3]
  var order = copy original
  order.swap(swapped.0, swapped.1)
  sent = with_opening(text, 2, original, cited)

  reordered = review(sent, with_opening(text, 2, order, cited), "").compared
  expect reordered.edits.is_empty()
  expect reordered.redirected.size == if order[cited] == cited { 0 } else { 1 }
  expect review(sent, with_opening(text, 3, original, cited), "New clause 2").is_clear()
}

// ---- Words under another heading or lead-in ----

table Headings | form: Str {
  numbered     | "#. ?"
  bare         | "?"
  markdown     | "## ?"
  lead_in      | "These are part of the ?:"
}

const titles: List<Text> = ["Seller's duties", "Buyer's duties", "Optional extras"]

const paragraphs: List<Text> = [
  "Deliver the goods by road.",
  "Insure every crate against fire.",
  "Pay all import duty.",
  "Collect empty pallets.",
]

// `under` gives the section of each paragraph, and the sections come in `order`.
fn with_paragraphs(style: Headings, order: [Int], under: [Section]) -> Text {
  var blocks: List<Text> = ["SUPPLY AGREEMENT"]
  for at, section in order {
    blocks.push(style.form.replace("#.", "{at + 1}.").replace("?", titles[section]))
    blocks.push("These apply in {["Leeds", "York", "Bath"][section]}.")
    for index, text in paragraphs {
      if under[index] == section { blocks.push(text) }
    }
  }

  blocks.join("\n\n")
}

test "it's clear just when every paragraph is still under its heading" (
  style: Headings,
  was: [Section; 4],
  changes: List<(Place, Section)>,
  swap_sections: (Section, Section),
) {
  var now = was, order: List<Int> = [0, 1, 2]
  for (paragraph, section) in changes.first_items(3) { now[paragraph] = section }

  order.swap(swap_sections.0, swap_sections.1)
  reviewed = review(with_paragraphs(style, [0, 1, 2], was), with_paragraphs(style, order, now), "")
  expect reviewed.is_clear() == (was == now)
}

test "two cells of a table can't swap unseen" (a: Place, b: Place) {
  sent: List<Text> = ["Gold", "£500", "Silver", "£50"]
  var returned = copy sent
  returned.swap(a, b)
  text = "1. Prices\n\n#\n\n{each("", "Tax is extra.\n\n")}2. Law"
  reviewed =
    review(text.replace("#", sent.join("\n\n")), text.replace("#", returned.join("\n\n")), "")
  expect reviewed.is_clear() == (a == b)
}

// The ? is a party, and the ! is the same in capitals.
table Lead   | form: Str {
  shall      | "The ? shall:"
  capitals   | "!'S OBLIGATIONS"
  title      | "## ?'s Tasks"
  sentence   | "?'s tasks"
  introduced | "!'S TASKS\n\nThese start at once."
  stacked    | "!'S TASKS\n\nDaily Work"
}

// The @ is an item's letter and the # its position, in its own list. The % counts through them all.
table Numbering | form: Str {
  letters       | "(@)"
  digits        | "(#)"
  restarted     | "#)"
  decimals      | "1.%"
  clauses       | "%."
  bullets       | "-"
}

data Layout { lead: Lead, numbering: Numbering, has_blank_lines: Bool }

const parties: List<Text> = ["Seller", "Buyer", "Agent"]

// Each party's first and last task stay with it.
const own_tasks: List<Text> = [
  "Pack each pump", "Label all boxes", "Open the gate", "Sign for receipt", "Book a ship",
  "File customs forms",
]

// `under` gives the party that has each of the `paragraphs`, which come in `order`.
fn Layout.draft(self, under: [Section], order: [Int]) -> Text {
  gap = if @has_blank_lines { "\n\n" } else { "\n" }
  var blocks: List<Text> = [if @numbering == :clauses { "SUPPLY AGREEMENT" } else { "1. Tasks" }]
  var count = 0
  for section, party in parties {
    blocks.push(
      @lead.form.replace("!", party.upper_ascii()).replace("?", party).replace("\n\n", gap)
    )
    tasks = ["{own_tasks[2 * section]}."]
      + order.filter(task => under[task] == section).map(task => paragraphs[task])
      + ["{own_tasks[2 * section + 1]}."]
    for at, task in tasks {
      count += 1
      mark = @numbering.form.replace("@", "abcdef"[at..at + 1]).replace("#", "{at + 1}")
      blocks.push("{mark.replace("%", "{count}")} {task}")
    }
  }

  blocks.join(gap)
}

test "each item that goes under another heading or lead-in is a move, and nothing else is" (
  layout: Layout,
  was: [Section; 4],
  change: (Place, Section),
  swapped: (Place, Place),
) {
  var now = was, order: List<Int> = [0, 1, 2, 3]
  sent = layout.draft(was, order)
  now[change.0] = change.1
  order.swap(swapped.0, swapped.1)
  reviewed = review(sent, layout.draft(now, order), "")
  moves = if was == now { 0 } else { 1 }
  expect reviewed.compared.edits.map(each => each.kind is :moved_clause(_))
    == List.filled(moves, true)
  if layout.numbering != :bullets { expect reviewed.findings.major.size == moves }
}

test "a lead-in needn't end in a colon, nor an item in a stop" {
  lead_in = each("The Buyer shall", "The Buyer shall -", "The Buyer must do the following.")
  (stop, gap) = (each(".", ""), each("\n", "\n\n"))
  text =
    "1. We shall:\n(a) pack pumps;\n<label boxes{stop}{gap}{lead_in}\n(a) pay;\n(b) sign;\n>unload."
  sent = text.replace("<", "(b) insure every crate;\n(c) ").replace(">", "(c) ")
  returned = text.replace("<", "(b) ").replace(">", "(c) insure every crate;\n(d) ")
  expect not review(sent, returned, "").findings.major.is_empty()
}

test "rewrapping a heading or a lead-in is no change" (layout: Layout, under: [Section; 4]) {
  sent = layout.draft(under, [0, 1, 2, 3])
  (was, now) = each(
    (" shall:", "\nshall:"),
    (".\nThe", ". The"),
    (".\nBUYER", ". BUYER"),
    (".\nBuyer", ". Buyer"),
    ("'S ", "'S\n"),
    ("for receipt", "for\nreceipt"),
  )
  compared = review(sent, sent.replace(was, now), "").compared
  expect compared.edits.is_empty() and compared.shifts.is_empty()
}

test "a move under a heading with no number is disclosed by both its ends, and by no less" {
  (lead, numbering, number) = each(
    (Lead.shall, Numbering.letters, "1(b)"),
    (Lead.shall, Numbering.decimals, "1.2"),
    (Lead.capitals, Numbering.clauses, "2"),
  )
  layout = Layout { lead, numbering, has_blank_lines: each(false, true) }
  (sent, returned) = (layout.draft([0; 4], [0, 1, 2, 3]), layout.draft([1, 0, 0, 0], [0, 1, 2, 3]))
  expect review(sent, returned, "Clause {number} moved to the Buyer's list").is_clear()
  for rest in ["", " to the Seller's list", " to the Agent's list"] {
    expect review(sent, returned, "Clause {number} moved{rest}").findings.major.size == 1
  }
}

// ---- Ranked lists ----

const documents: List<Text> = [
  "the Order Form",
  "Schedule 1 to the Main Terms",
  "the Supplier's Policies, being:\n(i) those on travel;\n(ii) those on security",
  "Schedule 2 to the Main Terms",
]

// The list is clause 1.1 or 1.2, among clauses that stay in their order.
fn with_list(lead_in: Str, order: [Int], comes_last: Bool) -> Text {
  var list = "{lead_in}\n"
  for at, document in order { list.add("({"abcd"[at..at + 1]}) {documents[document]};\n") }

  others = [
    "Headings are for convenience.\n",
    "Notices go by post.\n",
    "English law governs.\n",
  ].map(text => copy text)
  clauses = if comes_last { others + [list] } else { [list] + others }
  "1. General\n" + List.filled_by(4, at => "1.{at + 1} {clauses[at]}").join("")
}

test "any new order of a ranked list is in the first group, and that of another list is harmless" (
  swaps: List<(Place, Place)>,
  moves_list: Bool,
) {
  (lead_in, is_ranked) = each(
    ("The documents shall prevail in this order:", true),
    ("The documents rank in the following order.", true),
    ("Priority goes to:", true),
    ("The precedence of the documents is:", true),
    ("Each Order is made up of:", false),
    ("The Seller keeps records of orders and of:", false),
  )
  original: List<Int> = [0, 1, 2, 3]
  var order = copy original
  for (a, b) in swaps { order.swap(a, b) }

  reviewed = review(with_list(lead_in, original, false), with_list(lead_in, order, moves_list), "")
  if is_ranked and order != original {
    expect not reviewed.findings.major.is_empty() and reviewed.findings.minor.is_empty()
    expect reviewed.compared.edits.all(change => change.kind is :moved_clause(_))
  } else {
    expect reviewed.compared.edits.all(change => change.kind is not :moved_clause(_))
  }
}

test "under \"respectively\", it's clear just when each party keeps its item" (
  swaps: List<(Place, Place)>,
) {
  lead_in = each(
    "The four parties shall respectively keep:",
    "The four parties shall keep, respectively:",
    "Respectively, the four parties keep the following.",
    "THE FOUR PARTIES RESPECTIVELY KEEP:",
  )
  original: List<Int> = [0, 1, 2, 3]
  var order = copy original
  for (a, b) in swaps { order.swap(a, b) }

  reviewed = review(with_list(lead_in, original, false), with_list(lead_in, order, false), "")
  expect reviewed.is_clear() == (order == original) and reviewed.findings.minor.is_empty()
}

fn with_order(marks: Marks, order: [Int], closing: Str) -> Text {
  var contract = "1. Liability\n1.1 These losses are borne:\n"
  for at, loss in order {
    contract.add(
      "{marks.form.replace("@", "abc"[at..at + 1]).replace("#", "{at + 1}")} {losses[loss]};\n"
    )
  }

  "{contract}\n{closing}\n2. English law governs."
}

test "\"respectively\" in the closing words ranks a list, and other words there don't" (
  marks: Marks,
  swaps: List<(Section, Section)>,
) {
  closing = each(
    "by the Buyer, the Seller and the Agent respectively.",
    "They fall RESPECTIVELY on the Buyer, the Seller and the Agent.",
    "in each case in full.\n\nThey fall on the Buyer, the Seller and the Agent respectively.",
    "by the Buyer in order to save time.",
  )
  original: List<Int> = [0, 1, 2]
  var order = copy original
  for (a, b) in swaps { order.swap(a, b) }

  reviewed = review(with_order(marks, original, closing), with_order(marks, order, closing), "")
  expect reviewed.is_clear() == (order == original or closing.contains("in order"))
  expect reviewed.findings.minor.is_empty()
}

test "closing words rank the lists that they end, and no other" {
  sent = """
    1. The Seller shall supply:
    (a) new pumps;
    (b) spare valves;

    at its own cost.

    These are then paid:
    (a) the freight;
    (b) the import duty;
    (c) the charges for:
    (i) cold storage;
    (ii) night work,

    by each party respectively.
    2. The Buyer shall:
    (a) open the gate;
    (b) unload every crate;
    (c) sign for them.
    """
  for (a, b, is_ranked) in [
    ("new pumps", "spare valves", false),
    ("the freight", "the import duty", true),
    ("cold storage", "night work", true),
    ("open the gate", "unload every crate", false),
  ] {
    returned = sent.replace(a, "#").replace(b, a).replace("#", b)
    expect review(sent, returned, "").is_clear() == not is_ranked
  }
}

// ---- Closing words ----

// Where the closing words are: after the list, on an item's line, or on the line below that.
type Closing = apart | joined(Section) | wrapped(Section)

fn with_closing(marks: Marks, text: Str, closing: Closing) -> Text {
  var contract = "1. Liability\n1.1 The Seller is liable for:\n"
  for at, loss in losses {
    mark = marks.form.replace("@", "abc"[at..at + 1]).replace("#", "{at + 1}")
    rest = match closing {
      :joined(item) if item == at => " {text}"
      :wrapped(item) if item == at => "\n{text}"
      else => ""
    }

    contract.add("{mark} {loss};{rest}\n")
  }

  contract + (if closing == :apart { "\n{text}\n" } else { "" }) + "2. English law governs."
}

test "closing words join or leave an item only as a move in the first group" (
  marks: Marks,
  other: Closing,
  is_joined: Bool,
) {
  text = each("in each case up to £1,000.", "In each case the limit is one week of fees.")
  (apart, changed) = (with_closing(marks, text, :apart), with_closing(marks, text, other))
  reviewed = if is_joined { review(apart, changed, "") } else { review(changed, apart, "") }
  moves = if other == :apart { 0 } else { 1 }
  edits = reviewed.compared.edits
  expect reviewed.findings.major.count(each => edits[each.change].kind is :moved_clause(_)) == moves
  expect reviewed.compared.shifts.size == moves

  // An item of two words is too short to be found in a clause that's far from its other piece. So
  // it's also shown as deleted and added.
  if other is not :joined(1) | :wrapped(1) { expect edits.size == moves }
}

test "a line break inside an item is no change" (marks: Marks, item: Section) {
  text = "in each case up to £1,000."
  expect review(
    with_closing(marks, text, :joined(item)),
    with_closing(marks, text, :wrapped(item)),
    "",
  ).is_clear()
}
