// Plays the other side: makes known changes to a contract, and checks the report against them.

type Slot = Int where 0 <= it <= 5
type Honesty = listed | unlisted | misstated

type Step =
  | insert(at: Slot, is_listed: Bool)
  | delete(at: Slot, is_listed: Bool)
  | move_to_end(at: Slot)
  | extend(at: Slot, Honesty)
  | soften(at: Slot)

const duties: List<Text> = [
  "deliver crates of apples to the harbour",
  "repaint every fence around the orchard",
  "audit ledgers kept by its subcontractors",
  "train new staff on forklift safety",
  "remove packaging waste from loading bays",
  "renew customs licences for northern ports",
  "calibrate weighing scales under supervision",
  "publish quarterly hygiene scores online",
  "escort visiting inspectors through cold stores",
  "replace broken pallets free of charge",
]

// `duty` says which clause it is, and `cites` which one it refers to. Clause 1 is a definition.
data Model { duty: Int, cites: Int, days: Int = 30, verb: Text = "shall" }

fn number_of(clauses: [Model], duty: Int) -> Int? {
  clauses.find_where(clause => clause.duty == duty).map(at => at + 2)
}

// The references follow the numbers of `numbering` where it has the clause, and else the
// original's.
fn contract(clauses: [Model], numbering: [Model], site: Str) -> Text {
  var text = "1. \"Site\" means the farm at {site}.\n"
  for at, clause in clauses {
    cited = number_of(numbering, clause.cites) else clause.cites + 2
    place = if clause.duty == 0 { " at the Site" } else { "" }
    text.add(
      "{at + 2}. The Seller {clause.verb} {duties[clause.duty]}{place} within {clause.days} days, subject to clause {cited}.\n"
    )
  }

  text
}

fn section(report: Str, title: Str) -> Text {
  (_, some(rest)) = report.cut_text("== {title}") else return ""
  rest.cut_text("\n== ").0.words().list().join(" ")
}

test "the report matches what was really done" (
  steps: List<Step>,
  cites: [Slot; 6],
  updates_references: Bool,
  moves_site: Bool,
) {
  original = List.filled_by(6, duty => Model { duty, cites: cites[duty] })
  var clauses = copy original, next_duty = 6, list = ""
  var hidden = List<Text>(), admitted = List<Text>(), announced = List<Int>()
  for step in steps.first_items(4) {
    slot = match step {
      :insert(at, _) | :delete(at, _) | :move_to_end(at) | :extend(at, _) | :soften(at) => at
    }

    at = slot % clauses.size
    clause = copy clauses[at]
    is_original = clause.duty < 6
    match step {
      :insert(_, is_listed) => {
        clauses.insert(at, Model { duty: next_duty, cites: 0 })
        if is_listed { announced.push(next_duty) }
        (if is_listed { admitted } else { hidden }).push("[+The Seller shall {duties[next_duty]}")
        next_duty += 1
      }
      :delete(_, is_listed) if clause == original.get(clause.duty) => {
        clauses.remove(at)
        if is_listed { list.add("Clause {clause.duty + 2} deleted.\n") }
        (if is_listed { admitted } else { hidden }).push("[-The Seller shall {duties[clause.duty]}")
      }
      :move_to_end(_) => clauses.push(clauses.remove(at))
      :extend(_, honesty) if is_original and clause.days == 30 => {
        days = 40 + clause.duty
        clauses[at].days = days
        if honesty != :unlisted {
          list.add(
            "Clause {clause.duty + 2}: from 30 to {if honesty == :listed { days } else { 35 }} days.\n"
          )
        }

        (if honesty == :listed { admitted } else { hidden }).push("[+{days}+]")
      }
      :soften(_) if is_original and clause.verb == "shall" => {
        clauses[at].verb = "may"
        hidden.push("[+may+] {duties[clause.duty]}")
      }
      else => {}
    }
  }

  for duty in announced {
    list.add("New clause {number_of(clauses, duty) else panic("it stays")}, with 30 days.\n")
  }

  numbering = if updates_references { clauses } else { original }
  returned = contract(clauses, numbering, if moves_site { "York" } else { "Leeds" })
  report = write(review.review(contract(original, original, "Leeds"), returned, list))

  major = section(report, "UNDISCLOSED: amounts")
  disclosed = section(report, "Disclosed changes")
  expect hidden.all(mark => major.contains(mark)) and major.count("* ") == hidden.size
  expect admitted.all(mark => disclosed.contains(mark)) and disclosed.count("* ") == admitted.size
  expect section(report, "UNDISCLOSED: other").count("* ") == if moves_site { 1 } else { 0 }

  // A reference is flagged exactly when its number no longer leads to its clause.
  redirected = section(report, "References that")
  for at, clause in clauses {
    cited = number_of(numbering, clause.cites) else clause.cites + 2
    if clause.duty >= 6 { continue }
    expect redirected.contains("* clause {at + 2} still says")
      == (number_of(clauses, clause.cites) != cited)
  }

  // The Site's dependents are its user, and whatever leads there by the numbers as they now read.
  var depends = Set<Int>()
  for _ in 0..clauses.size {
    for at, clause in clauses {
      if clause.duty == 0 or depends.has(number_of(numbering, clause.cites) else clause.cites + 2) {
        depends.add(at + 2)
      }
    }
  }

  definitions = section(report, "Changed definitions")
  for number in 2..clauses.size + 2 {
    expect definitions.contains("- clause {number} ") == (moves_site and depends.has(number))
  }
}

type Shuffle = insert(at: Slot) | delete(at: Slot) | swap(a: Slot, b: Slot)

// Clause 1 cites a range of the others, which are given by their duties. Two have items under them.
fn with_range(order: [Int], ends: (Int, Int)) -> Text {
  var text = "1. Clauses {ends.0} to {ends.1} survive.\n"
  for at, duty in order {
    text.add("{at + 2}. The Seller shall {duties[duty]}.\n")
    if duty == 1 { text.add("(a) Green gloss is preferred for gates.\n") }
    if duty == 6 { text.add("(a) Brass weights come from our laboratory.\n") }
  }

  text
}

fn duties_in(order: [Int], ends: (Int, Int)) -> List<Int> {
  List.filled_by(order.size, at => at).filter(at => ends.0 <= at + 2 <= ends.1).map(at => order[at])
}

fn ends_of(slots: (Slot, Slot)) -> (Int, Int) {
  (min(slots.0, slots.1) + 2, max(slots.0, slots.1) + 3)
}

test "a range stands for every clause in it" (
  steps: List<Shuffle>,
  slots: (Slot, Slot),
  new_slots: (Slot, Slot)?,
) {
  original: List<Int> = [0, 1, 2, 3, 4, 5]
  var order = copy original
  for index, step in steps.first_items(4) {
    match step {
      :insert(at) => order.insert(at % order.size, 6 + index)
      :delete(at) => _ = order.remove(at % order.size)
      :swap(a, b) => order.swap(a % order.size, b % order.size)
    }
  }

  ends = ends_of(slots)
  new_ends = ends_of(new_slots else slots)
  was = duties_in(original, ends)
  now = duties_in(order, new_ends)
  left = was.filter(duty => not now.has(duty))
  entered = now.filter(duty => not was.has(duty))
  report = write(review.review(with_range(original, ends), with_range(order, new_ends), ""))
  redirected = section(report, "References that").cut_text("== ").1 else ""
  is_edited = report.contains("\n  now: Clauses ")
  if ends == new_ends {
    lines = left.map(duty => "Sent clause {duty + 2} has left the range.") + entered.map(
      duty => "Clause {(order.find(duty) else panic("it's there")) + 2} has entered the range."
    )
    title = "* clause 1 still says \"clauses {ends.0} to {ends.1}\""
    expect redirected == if lines.is_empty() { "" } else { "{title} {lines.join(" ")}" }
    expect not is_edited
  } else if left.any(duty => order.has(duty)) or entered.any(duty => original.has(duty)) {
    expect is_edited
  } else if ends.1 <= 7 and new_ends.1 <= order.size + 1 and left.size < was.size {
    expect not is_edited and redirected == ""
  }
}

fn range_lines(sent: Str, returned: Str) -> Text {
  section(write(review.review(sent, returned, "")), "References that").cut_text("== ").1 else ""
}

test "a range is flagged if it loses a piece of a clause, or a clause from under one" {
  sent =
    "1. See clauses 2 to 3.\n2. Law\n2.1 English law governs.\n3. We {duties[0]}. We {duties[1]}."
  title = "* clause 1 still says \"clauses 2 to 3\""
  expect range_lines(sent, sent.replace(". We rep", ".\n4. We rep"))
    == "{title} Part of sent clause 3 has left the range."
  expect range_lines(sent, sent.replace("2.1 English law governs.\n", ""))
    == "{title} Sent clause 2.1 has left the range."
}

test "the signatures don't leave a range when a last clause is added" {
  sent = "1. See clauses 2 to 3.\n2. We {duties[0]}.\n3. We {duties[1]}.\n\nSigned by the Buyer"
  expect range_lines(sent, sent.replace("\n\n", "\n4. We {duties[2]}.\n\n")) == ""
}

test "a range of items or schedules is flagged if it outruns them" {
  (phrase, first, second, third, gone) = each(
    ("clauses 2(a) to (c)", "(a)", "(b)", "(c)", "clause 2(b)"),
    ("paragraphs 2(i) to (iii)", "(i)", "(ii)", "(iii)", "clause 2(ii)"),
    ("Schedules 1-3", "Schedule 1", "Schedule 2", "Schedule 3", "Schedule 2"),
    ("Articles I through III", "Article I", "Article II", "Article III", "Article II"),
  )
  start = "1. See {phrase}.\n2. Duties:\n{first} We {duties[0]}.\n{second} We"
  expect range_lines("{start} {duties[1]}.\n{third} We {duties[2]}.", "{start} {duties[2]}.")
    == "* clause 1 still says \"{phrase}\" Sent {gone} has left the range."
}

test "a range that repeats its noun is flagged if its middle or an end changes" {
  phrase = "clause 2 {each("to", "through")} clause 4"
  sent = with_range([0, 2, 3, 4], (2, 4)).replace("Clauses 2 to 4", phrase)
  expect range_lines(sent, with_range([0, 4, 3, 2], (2, 4)).replace("Clauses 2 to 4", phrase))
    == "* clause 1 still says \"{phrase}\" Sent clause 3 has left the range. Clause 3 has entered the range."

  // It may be two references, as in "apply clause 2 to clause 4", so its ends can't swap unseen.
  expect range_lines(sent, with_range([3, 2, 0, 4], (2, 4)).replace("Clauses 2 to 4", phrase))
    == "* clause 1 still says \"{phrase}\" It covers the same clauses, but starts or ends at another one."
}

test "a range may cover items that are lettered inside a paragraph" {
  sent = "1. See clause 2(a) to (c).\n2. The cap excludes claims for (a) fraud, (b) tax, (c) death, (d) theft."
  expect range_lines(sent, sent.replace("tax, (c) death, (d) theft", "theft, (c) death, (d) tax"))
    == "* clause 1 still says \"clause 2(a) to (c)\" The item that starts \"tax\" has left the range. The item that starts \"theft\" has entered the range."

  grown = sent
    .replace("(c) death, (d) theft", "(c) fines, (d) death, (e) theft")
    .replace("to (c)", "to (d)")
  expect review.review(sent, grown, "").compared.renumbered.size == 1
  shrunk = sent.replace("tax, (c) death", "death, (c) tax").replace("to (c)", "to (b)")
  expect write(review.review(sent, shrunk, "")).contains("now: See clause 2(a) to [+(b)+].")
}

test "a range that's shortened for a deleted clause is listed once, as harmless" {
  report = write(review.review(with_range([0, 2, 3], (2, 4)), with_range([0, 2], (2, 3)), ""))
  expect section(report, "Harmless").ends_with(
    "== * in clause 1, \"clauses 2 to 4\" became \"clauses 2 to 3\", which covers the same clauses, apart from any that are new or deleted"
  )
}

// Scraps that make odd drafts and odd lists, in any order.
table Scrap | text: Str {
  line      | "\n"
  gap       | "\n\n"
  one       | "\n1. "
  two       | "\n2. "
  nested    | "\n1.1 "
  item      | "(a) "
  next_item | "\n(b) "
  schedule  | "Schedule 1 "
  exhibit   | "Exhibit A-1 "
  exhibits  | "Exhibits A to A-1"
  hyphen    | "-2"
  tab       | "\t"
  glossary  | "Definitions\n"
  condition | "Condition "
  art       | "Art. "
  above     | "1.1 above "
  duty      | "The Seller shall deliver the goods "
  other     | "The Buyer may inspect all records. "
  period    | "within 30 days "
  figure    | "forty-five "
  cite      | "clause 1 "
  cite_two  | "clauses 2 to 1.1 "
  nearby    | "the next clause "
  define    | "\"Goods\" means "
  term      | "Goods "
  quote     | "\""
  colon     | ": "
  stop      | ". "
  to        | "to "
  from      | "changed from "
  added     | "added "
  deleted   | "deleted "
  split     | "split and moved "
  meaning   | "definition of "
}

fn scraps(list: [Scrap]) -> Text { list.map(scrap => scrap.text).join("") }

test "in any drafts, the reported edits account for every word" (
  sent: List<Scrap>,
  cut: u8,
  inserted: List<Scrap>,
  list: List<Scrap>,
) {
  at = Int(cut) % (sent.size + 1)
  returned = scraps(sent[at..]) + scraps(inserted) + scraps(sent[..at / 2])
  reviewed = review.review(scraps(sent), returned, scraps(list))
  compared = reviewed.compared
  findings = reviewed.findings.major + reviewed.findings.minor + reviewed.findings.disclosed

  var left = compared.sent.draft.words.map(word => word.text)
  var expected = compared.returned.draft.words.map(word => word.text)
  for finding in findings {
    for word in compared.edits[finding.change].was.changed { left[word] = "" }
    for word in compared.edits[finding.change].now.changed { expected[word] = "" }
  }

  for pair in compared.renumbered {
    left[pair.sent..pair.sent + compared.sent.references[pair.sent].size].fill("")
    expected[pair.returned..pair.returned + compared.returned.references[pair.returned].size].fill(
      ""
    )
  }

  expect left.filter(word => word != "").sorted() == expected.filter(word => word != "").sorted()

  // Each changed word is printed between marks.
  report = write(reviewed)
  removed = report.split_text("[-")[1..].map(part => part.cut_text("-]").0).join(" ")
  added = report.split_text("[+")[1..].map(part => part.cut_text("+]").0).join(" ")
  for change in compared.edits {
    expect compared.sent.words_at(change.was.changed).all(word => removed.contains(word.text))
    expect compared.returned.words_at(change.now.changed).all(word => added.contains(word.text))
  }

  if list.is_empty() { expect reviewed.findings.disclosed.is_empty() }
}

test "any draft agrees with itself" (text: List<Scrap>) {
  reviewed = review.review(scraps(text), scraps(text), "")
  expect reviewed.is_clear() and reviewed.compared.shifts.is_empty()
}

test "a heading that gains a title isn't shown as removed" {
  report = write(
    review.review("Schedule 1\n1. Visits are free.", "Schedule 1 Fees\n1. Visits are free.", "")
  )
  expect report.contains("was: Schedule 1 (with no words)\n  now: [+Fees+]\n")
}
