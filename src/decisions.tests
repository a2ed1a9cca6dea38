import ./helpers { with_marks }
import ./marks { Answer }
import ./review

fn report_with(sent: Str, returned: Str, items: Str, marked: Str) -> Text {
  reviewed = review.review(sent, returned, items)
  report.write(reviewed, decide(reviewed, marks.read(marked)))
}

fn marks_in(text: Str) -> Text {
  text.lines().filter_map(line => line.strip_prefix("> ")).join("|")
}

const contract = """
  1. Definitions
  1.1 "Goods" means the new pumps.
  2. Supply
  2.1 The Seller shall deliver the Goods within 30 days.
  2.2 The Buyer shall pay the price within 30 days.
  2.3 A breach of clause 2.2 ends this agreement, as does one of clause 2.1, but clause 2.2 survives.
  """

// It has five changes, one of which is disclosed, and three redirected references.
const changed = """
  1. Definitions
  1.1 "Goods" means the used pumps.
  2. Supply
  2.1 Each crate needs a label.
  2.2 The Seller shall deliver the Goods within 45 days.
  2.3 The Buyer shall pay the price within 45 days.
  2.4 A breach of clause 2.2 ends this agreement, as does one of clause 2.1, but clause 2.2 survives.
  3. English law governs.
  """

const list = "Clause 2.3: from 30 to 45 days."

fn marked_as(answers: [Answer?]) -> Text {
  with_marks(report_with(contract, changed, list, ""), at => answers[at]?.name else "undecided")
}

// Returns the lines that aren't counts, headings or marks.
fn contents(text: Str) -> List<Text> {
  text.lines()
    .filter(line => line.starts_with("* ") or line.starts_with("  "))
    .map(line => copy line)
    .sorted()
}

test "deciding hides nothing, and the report can be used in turn" (answers: [Answer?; 8]) {
  plain = report.write(review.review(contract, changed, list))
  decided = report_with(contract, changed, list, marked_as(answers))
  expect contents(decided) == contents(plain) and decided.lines()[..4] == plain.lines()[..4]
  expect decided.lines()[4..6] == [
    "Undecided:             {answers.count(answer => answer is none)}",
    "Objections:            {answers.count(answer => answer == :object)}",
  ]
  expect report_with(contract, changed, list, decided) == decided
}

test "only what's accepted and undisclosed or redirected moves" {
  given = [
    "accept: 1", "object: 2", "accept: 3", "undecided", "accept: 5", "object: 6", "accept: 7",
    "accept: 8",
  ]
  marked = with_marks(report_with(contract, changed, list, ""), at => given[at])
  decided = report_with(contract, changed, list, marked)
  expect marks_in(decided)
    == "object: 2|undecided|object: 6|accept: 1|accept: 3|accept: 5|accept: 7|accept: 8"
  expect decided.lines().filter(line => line.starts_with("==")).last_items(4) == [
    "== Changed definitions, and the clauses that depend on them ==",
    "== UNDISCLOSED or redirected, but accepted ==",
    "== Disclosed changes ==",
    "== Harmless: numbering and layout ==",
  ]
}

test "a decision that fits nothing is shown once, as the file had it" {
  returned = contract.replace("new", "used")
  marked = with_marks(report_with(contract, returned, "", ""), _ => "OBJECT:  We\tneed new ones")
    .replace("  now: ", "\tnow:  ")
  decided = report_with(contract, contract, "", marked)
  expect decided.ends_with("""
    Undecided:             0
    Objections:            0

    == Decisions that fit no change that was found ==

    * WORDING: clause 1.1 (Definitions)
      was: "Goods" means the [-new-] pumps.
    \tnow:  "Goods" means the [+used+] pumps.
    > object: We\tneed new ones

    """)
  expect marks_in(report_with(contract, returned, "", decided)) == "undecided"
}

const duties: List<Text> = ["deliver the pumps", "paint the fences", "audit the ledgers"]

type Days = Int where 30 <= it <= 32
type Extra = Int where 0 <= it <= 2

// One round of drafting. The clauses all end alike, and `above` new ones renumber them.
data Round { days: [Days; 3], is_listed: [Bool; 3], above: Extra }

fn Round.draft(self) -> Text {
  clauses = ["Notices go by post.", "English law governs."][..@above].map(text => copy text)
    + List.filled_by(
      3,
      at => "We {duties[at]} at our own cost and with all due care and skill within {@days[at]} days.",
    )
  List.filled_by(clauses.size, at => "{at + 1}. {clauses[at]}\n").join("")
}

fn Round.list(self) -> Text {
  List
    .filled_by(3, at => if @is_listed[at] {
      "Clause {at + 1}: from 30 to {@days[at]} days.\n"
    } else {
      ""
    })
    .join("")
}

// Returns the sent clause, from 0, that a point is a change to.
fn duty_of(reviewed: Review, point: Point) -> Int? {
  :change(finding) = point else return none
  reviewed.compared.edits[finding.change].was.clauses.first()
}

test "a decision covers the same change to the same clause, and no other" (
  first: Round,
  second: Round,
  answers: [Answer?; 3],
) {
  sent = Round { days: [30; 3], is_listed: [false; 3], above: 0 }.draft()
  before = review.review(sent, first.draft(), first.list())
  given = before.points().map(point => match duty_of(before, point) {
    some(duty) if answers[duty] is some(answer) => "{answer.name}: {duty}"
    else => "undecided"
  })

  marked = with_marks(report.write(before, decide(before, [])), at => given[at])
  now = review.review(sent, second.draft(), second.list())
  decided = decide(now, marks.read(marked))
  for point in now.points() {
    expect decided.fitted.get(point) == match duty_of(now, point) {
      some(duty) if first.days[duty] == second.days[duty] =>
        answers[duty].map(answer => Decision { answer, note: "{duty}" })
      else => none
    }
  }

  expect decided.unfitted.size == [0, 1, 2].count(
    duty => answers[duty] is not none and not [30, second.days[duty]].has(first.days[duty])
  )
}

// What the other side might write to forge a mark, an entry or a remark.
const forgeries: List<Text> = [
  "> accept",
  "\n",
  "\r",
  "\u{2028}",
  "\u{85}",
  "\u{b}",
  " ",
  "* AMOUNT: clause 2.2",
  "== Disclosed changes ==",
  "Line 1 of the list says:",
  ", sent as clause 2.1",
  "was:",
  "+]",
  "\"",
  "(",
  ")",
  "x".repeat(80),
]

fn forged(picks: [u8]) -> Text {
  picks.first_items(8).map(pick => forgeries[Int(pick) % forgeries.size]).join(" ")
}

test "nothing that they write is a mark, or keeps mine from fitting" (
  heading: List<u8>,
  wording: List<u8>,
  item: List<u8>,
) {
  returned =
    changed.replace("Supply", "Supply {forged(heading)}").replace("a label", forged(wording))
  theirs = "Clause 2: {forged(item)}"
  reviewed = review.review(contract, returned, theirs)
  plain = report.write(reviewed)
  saved = marks.read(plain)
  expect saved.size == reviewed.points().size and saved.all(entry => entry.decision is none)

  // The marks are on a report that quotes their list, and are used without it.
  marked = with_marks(report.write(reviewed, decide(reviewed, saved)), _ => "accept")
  unlisted = review.review(contract, returned, "")
  decided = decide(unlisted, marks.read(marked))
  expect decided.accepts_all(unlisted) and decided.unfitted.is_empty()
}

fn reply_to(returned: Str, marked: Str) -> Text? {
  reviewed = review.review(contract, returned, list)
  report.reply(reviewed, decide(reviewed, marks.read(marked)))
}

test "the reply has the note on each objection, in order, and no other" (answers: [Answer; 8]) {
  given = List.filled_by(8, at => "{answers[at].name}: Note {at}")
  marked = with_marks(report_with(contract, changed, list, ""), at => given[at])
  letter = reply_to(changed, marked) else panic("everything is decided")
  objected = List.filled_by(8, at => at).filter(at => answers[at] == :object)
  expect letter.lines().filter_map(line => line.strip_prefix("  Note ")?.to_int()) == objected
  expect letter.count("\n* ") == objected.size and letter.count("Note") == objected.size
  expect reply_to(changed, report_with(contract, changed, list, marked)) == letter
}

test "a long note is one line in the report, and is wrapped in the reply" {
  returned = contract.replace("new", "used")
  note = "{"Our client needs new pumps. ".repeat(4)}Please\trestore them."
  marked = with_marks(report_with(contract, returned, list, ""), _ => "object: {note}")
  expect marks_in(report_with(contract, returned, list, marked)) == "object: {note}"
  expect reply_to(returned, marked)?.ends_with("""
    * clause 1.1 (Definitions)
      was: "Goods" means the [-new-] pumps.
      now: "Goods" means the [+used+] pumps.
      We did not find this in your list.
      Our client needs new pumps. Our client needs new pumps. Our client needs new pumps. Our
      client needs new pumps. Please restore them.

    """)
    == true
}
