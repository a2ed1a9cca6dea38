import ./draft
import ./helpers { made_up_word }

// Shows each edit as + if it's disclosed, ? if only its clause is named, and - otherwise.
fn verdicts(sent: Str, returned: Str, list: Str) -> Text {
  compared = comparison.compare(draft.read(sent), draft.read(returned))
  check(compared, change_list.read(list)).verdicts
    .map(verdict => match verdict {
      :disclosed(_) => "+"
      :undisclosed(some(_)) => "?"
      :undisclosed(none) => "-"
    })
    .join("")
}

const contract = """
  1. Definitions
  "Goods" means pens and ink.
  "Site" means the warehouse in Leeds.
  2. Payment
  2.1 The Buyer shall pay each invoice within 30 days.
  2.2 The Seller may suspend deliveries after giving 30 days' notice.
  3. Audit
  3.1 The Buyer may inspect the records. It bears the cost of doing so.
  3.2 The Seller shall keep the records safe.
  4. English law governs this contract.
  """

fn after(was: Str, now: Str, list: Str) -> Text {
  verdicts(contract, contract.replace(was, now), list)
}

const without_audit = contract.cut_text("3. Audit").0 + "4. English law governs this contract."

// An edit that can be made to either sentence of any clause, and three true ways to list it.
table Tweak | was: Str    | now: Str  | items: Str {
  period    | "30 days"   | "45 days" | "from 30 to 45 days|45 days instead of 30 days|now 45 days"
  amount    | "£100"      | "£900"    | "£100 changed to £900|increased from £100 to £900|raised to £900"
  duty      | "shall"     | "may"     | `"shall" replaced with "may"|deleted "shall" and inserted "may"|"shall" is now "may"`
  haste     | "promptly " | ""        | `deleted "promptly"|"promptly" has been removed|removed the word "promptly"`
}

// `listed` is made to the first sentence and is in the list, and `hidden` to the second.
type Choice = Int where 0 <= it <= 2
data Deal { listed: Tweak?, hidden: Tweak?, phrasing: Choice, compares_with: Choice? }

const jobs: List<Text> = [
  "deliver apples", "repaint fences", "audit ledgers", "train staff", "remove waste",
  "renew licences",
]

fn sentence(job: Int, tweak: Tweak?) -> Text {
  text = "The Seller shall at its depot promptly {jobs[job]} within 30 days of each order for a fee of £100 plus tax."
  if tweak is some(made) { text.replace(made.was, made.now) } else { text }
}

// What can be announced without quoting it. The `target` is what the verb has to be said of.
table Act  | verb: Str | target: Str                       | was: Str                                        | now: Str {
  delete   | "deleted" | "clause 3.2"                      | "3.2 The Seller shall keep the records safe.\n" | ""
  add      | "added"   | "clause 3.3"                      | "4. Eng"                                        | "3.3 The Buyer may copy the records.\n4. Eng"
  move     | "moved"   | "clause 3.2"                      | "3.2 The Seller shall keep the records safe.\n4. English law governs this contract." | "4. English law governs this contract.\n4.1 The Seller shall keep the records safe."
  split    | "split"   | "clause 2.2"                      | "deliveries after"                              | "deliveries.\n2.3 The Seller may after"
  sentence | "deleted" | "the last sentence of clause 3.1" | " It bears the cost of doing so."               | ""
}

// A move also needs its destination.
fn Act.ending(self) -> Text {
  if self == :move { " to the Law section" } else { "" }
}

// ---- Which clause an item names ----

test "an item has to name the right clause, or one above it" {
  expect after(
    "within 30",
    "within 45",
    each("Clause 2.1: 30 to 45 days", "Clause 2: 30 to 45 days"),
  ) == "+"
  expect after(
    "within 30",
    "within 45",
    each("Clause 2.2: 30 to 45 days", "Clause 9: 30 to 45 days", ""),
  ) == "-"
}

test "naming the clause isn't enough" {
  expect after(
    "within 30",
    "within 45",
    each("Clause 2.1: minor clarification", "Clause 2 amended"),
  ) == "?"
  expect after("within 30", "within 45", "Typos and figures corrected throughout") == "-"
}

test "an item with no clause has to be about the right thing" {
  expect after("within 30", "within 45", "Payment period changed from 30 to 45 days") == "+"
  expect after("within 30", "within 45", "Warranty period changed from 30 to 45 days") == "-"
}

test "either draft's numbers will do" {
  returned = contract.replace("4. English", "4. Notices go by post.\n5. French")
  expect verdicts(contract, returned, "Clause {each(4, 5)}: \"English\" changed to \"French\"")
    .ends_with("+")
}

test "a definition is named by its term" {
  expect after("Leeds", "York", "Definition of Site: \"Leeds\" changed to \"York\"") == "+"
  expect after("Leeds", "York", "Clause 1, definition of Goods: \"Leeds\" changed to \"York\"")
    == "-"
}

test "a list may cite a Condition or an Art." {
  noun = each("Condition", "condition", "Art.")
  expect after("within 30", "within 45", "{noun} 2.1: 30 to 45 days") == "+"
  expect after("within 30", "within 45", "{noun} 2.2: 30 to 45 days") == "-"
  expect verdicts(contract, without_audit, "Deleted {noun} 3") == "+++"
  expect verdicts(contract, "{contract}\n5. Notices go by post.", "New {noun} 5") == "+"
}

test "a list may cite an exhibit with a hyphen in its number" {
  sent = "1. Prices are in Exhibit B-1.\nExhibit B\nVisits are free.\nExhibit B-1\nPumps cost £5."
  dearer = sent.replace("£5", "£6")
  expect verdicts(sent, dearer, "Exhibit B-1: £5 changed to £6") == "+"
  expect verdicts(sent, dearer, "Exhibit B: £5 changed to £6") == "-"
  expect verdicts(sent, sent.replace("B-1.", "B-2."), "Clause 1: \"B-1\" changed to \"B-2\"") == "+"
  expect verdicts(sent, "{sent}\nExhibit B-2\nHoses are extra.", "New Exhibit B-2") == "+"
  expect verdicts(sent, "{sent}\nExhibit B-2\nHoses are £2.", "New Exhibit B-2") == "?"
}

test "a figure after an everyday word isn't taken for a clause" {
  returned = contract + "\n5. Stock stays in good condition 4 summers."
  expect verdicts(contract, returned, "New clause 5") == "?"
  expect after("30", "45", "Clause 2.1: 30 to 45 days, priced 2.2 above the index") == "+-"
}

test "a paragraph that's cited after its schedule is in that schedule" {
  sent = "1. Pumps cost £5.\nSchedule 1\n1. Visits cost £5."
  list = "{each("In", "Regarding")} Schedule 1, we have changed paragraph 1 from £5 to £6"
  expect verdicts(sent, sent.replace("£5", "£6"), list) == "?+"
}

test "a title may come between a paragraph and its schedule" {
  sent = "1. Visits are free.\n2. Visits end at noon.\nSchedule 1\n1. Pens cost £5.\n2. Visits need a pass."
  returned = "1. Visits are free.\nSchedule 1\n1. Pens cost £5."
  expect verdicts(sent, returned, "Paragraph 2 (visits) of Schedule 1 deleted") == "-+"
}

test "an item may give several clauses for one change" {
  item = each(
    "Clause 2.1 and clause 2.2: 30 to 45 days",
    "Changed from 30 to 45 days in clause 2.1 and in clause 2.2",
    "Clause 2.1: 30 to 45 days, and likewise in clause 2.2",
    "Clause 2.1 as well as clause 2.2: 30 to 45 days",
    "Clause 2.1: 30 to 45 days (also clause 2.2)",
    "Clause 2.1: 30 to 45 days, with a matching change to clause 2.2",
  )
  expect after("30", "45", item) == "++"
}

test "clauses that are listed together still share their change" {
  item = each(
    "Clause 2.1, clause 2.2 and clause 4 changed from 30 to 45 days",
    "The times in clause 2.1, clause 2.2 and clause 4 changed from 30 to 45 days",
    "The time in clause 2.1 and the time in clause 2.2 changed from 30 to 45 days",
    "Clause 2.1 changed from 30 to 45 days, with a matching change to clause 2.2",
    "Clause 2.1 changed from 30 to 45 days, and we have inserted the same in clause 2.2",
  )
  expect after("30", "45", item) == "++"
}

// ---- A clause that's only mentioned, or cited for comparison ----

test "a clause that's cited for comparison isn't where the change is" {
  aside = each(
    " to match clause 2.2",
    " (see clause 2.2)",
    " (see also clause 2.2)",
    ", as in clause 2.2",
    ", in line with clauses 2.2 to 4",
    ", subject to clause 4 and clause 2.2",
  )
  expect after("30", "45", "Clause 2.1: changed from 30 to 45 days{aside}") == "+?"
  expect after("giving 30", "giving 45", "Clause 2.1: changed from 30 to 45 days{aside}") == "?"
  expect after("deliveries", "deliveries,", "Clause 2.1: punctuation corrected{aside}") == "?"
  expect after(
    " It bears the cost of doing so.",
    "",
    "Clause 4: last sentence deleted, see clause 3.1",
  ) == "?"
}

// Ways to mention a clause, at the @, before an item about another.
const preambles: List<Text> = [
  "Further to our call on @, ",
  "Following our call on @ we confirm that ",
  "Thank you for your note on @, which we have read, and ",
  "As agreed in @, ",
  "With the 45 days of @ in mind, ",
  "On the point raised about @: ",
  "@ is agreed. ",
  "@ is agreed; ",
  "@ is agreed, but ",
  "@ is agreed and ",
  "@ is unchanged. ",
  "@ is not agreed, but ",
  "In @, we accept your wording, and ",
  "@ was discussed, as was the price. Separately, ",
]

// Ways to say that the change at the # is in the clause at the @.
const sitings: List<Text> = ["@ #", "in @ #", "the wording of @ #", "# in @", "we have amended @ #"]

test "a change is in the clause that it cites, and not in one that was mentioned first" (
  tweak: Tweak,
  phrasing: Choice,
  preamble: u8,
  siting: u8,
  is_first_changed: Bool,
  is_second_changed: Bool,
) {
  text = "1. Work\n1.1 <\n1.2 >"
  sent = text.replace("<", sentence(0, none)).replace(">", sentence(1, none))
  returned = text
    .replace("<", sentence(0, if is_first_changed { tweak } else { none }))
    .replace(">", sentence(1, if is_second_changed { tweak } else { none }))
  item = sitings[Int(siting) % sitings.size]
    .replace("@", "clause 1.2")
    .replace("#", tweak.items.split('|').list()[phrasing])
  list = preambles[Int(preamble) % preambles.size].replace("@", "clause 1.1") + item
  expect verdicts(sent, returned, list)
    == (if is_first_changed { "?" } else { "" }) + (if is_second_changed { "+" } else { "" })
}

test "a verb announces nothing of a clause that was mentioned first" (act: Act, preamble: u8) {
  form = preambles[Int(preamble) % preambles.size]

  // A new clause's other words, such as "Separately", are taken for its topic.
  topic = if act == :add { " (records)" } else { "" }
  honest = "{form.replace("@", "clause 2.1")}{act.target} {act.verb}{act.ending()}{topic}"
  expect not after(act.was, act.now, honest).bytes.any(verdict => verdict != '+')
  elsewhere = "{form.replace("@", act.target)}clause 2.1 {act.verb}{act.ending()}"
  expect not after(act.was, act.now, elsewhere).contains("+")
}

test "a change goes to its own clause, wherever its sentence cites that" {
  item = each(
    "Clause 2.2 is agreed. 2.1 changed from 30 to 45 days.",
    "Clause 2.2 is agreed. Clause 2.1: 45 days.",
    "Clause 2.2 is agreed. As for clause 2.1, we have changed 30 to 45 days.",
    "Clause 2.2 is agreed. We have changed 30 to 45 days, in clause 2.1.",
    "Further to our call on clause 2.2, we have changed 2.1 from 30 to 45 days",
    "Further to our call on clause 2.2, in clause 2.1, we have changed 30 to 45 days",
    "Further to our call on clause 2.2, we have changed the period in clause 2.1 to 45 days",
    "We discussed clause 2.2 and have changed clause 2.1 from 30 to 45 days",
    "We reject your request on clause 2.2, but have changed clause 2.1 from 30 to 45 days",
    "Clause 2.2 is agreed, except that clause 2.1 is changed from 30 to 45 days",
    "Clause 2.2 accepted - clause 2.1 changed from 30 to 45 days",
    "As agreed in clause 2.2, clause 2.1 and clause 4 changed from 30 to 45 days",
    `Further to our call on clause 2.2, we deleted "30" and inserted "45" in clause 2.1`,
    "In clause 2, we have changed clause 2.1 from 30 to 45 days",
    "Clause 2.2 changed from 10 to 20 days, and we have changed clause 2.1 from 30 to 45 days",
  )
  expect after("30", "45", item) == "+?"
  expect after("30", "45", "The definition of Site is agreed. Clause 2.1 is now 45 days.") == "+-"
}

test "a label, a comparison and a clause that's in the wording leave a change where it was" {
  item = each(
    "Clause 2.1: we have changed the time under clause 2.2 from 30 to 45 days",
    "Payment terms (clause 2.1): the time for clause 2.2 changed from 30 to 45 days",
    "In clause 2.1, we have changed the time under clause 2.2 from 30 to 45 days",
    "Regarding clause 2.1, we have changed 30 to 45 days to match the period in clause 2.2",
    "Regarding clause 2.1, we have changed 30 to 45 days (see clause 2.2)",
    "Regarding clause 2.1, we have changed 30 to 45 days so that it tracks clause 2.2",
    "Regarding clause 2.1, we have changed 30 to 45 days and deleted clause 2.2",
    "Clause 2.1 was too short. Like clause 2.2, it has changed from 30 to 45 days.",
  )
  expect after("30", "45", item) == "+?"
}

test "a label gives way to a sentence that opens with a clause of its own" {
  label = each(
    "Clause 2.2: agreed.",
    "Clause 2.2: agreed;",
    "Clause 2.2: agreed!",
    "2.2 Notice - agreed. Thank you.",
    "Clause 2.2 (Notice).",
    "Clause 2.2: not accepted.",
    `Clause 2.2: added "in writing."`,
    "Clause 4: noted. Clause 2.2: from 10 to 20 days.",
  )
  sentence = each(
    "Clause 2.1: from 30 to 45 days",
    "Clause 2.1 changed from 30 to 45 days.",
    "Clause 2.1: 45 days. Clause 3: unchanged.",
    "In clause 2.1, we have changed 30 to 45 days",
  )
  expect after("30", "45", "{label} {sentence}") == "+?"
}

test "a label gives way to a bare number or another label too" {
  sentence = each(
    "2.1: from 30 to 45 days",
    "2.1 period changed to 45 days",
    "Re clause 2.1: from 30 to 45 days",
    "Payment terms (clause 2.1): from 30 to 45 days",
    "Clause 2.1: we have changed the time under clause 2.2 from 30 to 45 days",
    "Clause 2.1: from 30 to 45 days. We have not changed anything else.",
  )
  expect after("30", "45", "Clause 2.2: agreed. {sentence}") == "+?"
  list = "Clause 4: from 10 to 20 days. Clause 2.2 is agreed, but clause 2.1 is now 45 days."
  expect after("30", "45", list) == "+?"
  expect after("30", "45", "Definition of Site: agreed. Clause 2.1: 30 to 45 days") == "+-"
  expect after("30", "45", "Clause 2.1: 45 days. Clause 2.2: 45 days.") == "++"
}

test "a label holds through a sentence that doesn't open with a clause of its own" {
  item = each(
    "Clause 2.1: too short. We have changed the time under clause 2.2 from 30 to 45 days",
    "Clause 2.1: too short. Like clause 2.2, it has changed from 30 to 45 days.",
    "Clause 2.1: too short. To match clause 2.2: from 30 to 45 days.",
    "Clause 2.1: too short, cf. clause 2.2, so changed from 30 to 45 days.",
    "Clause 2.1: as others, e.g. clause 2.2, changed from 30 to 45 days.",
  )
  expect after("30", "45", item) == "+?"
  quoting = `Clause 2.1: you wrote "No. Clause 2.2 suffices" but we changed 30 to 45 days.`
  expect after("30", "45", quoting) == "+-"
  expect after("30", "45", "Clause 2.1; clause 2.2: from 30 to 45 days") == "++"

  sent = "1. Pumps cost £5.\nSchedule 1\n1. Visits cost £5."
  list = "Schedule 1: agreed. Paragraph 1: from £5 to £6"
  expect verdicts(sent, sent.replace("£5", "£6"), list) == "?+"
}

test "a figure that opens a sentence isn't a clause" {
  figure = each("1.5% is now 2.5%", "1.5 times is now 2.5 times")
  sent = "1. Interest is 1.5{if figure.has('%') { "%" } else { " times" }} a year."
  expect verdicts(sent, sent.replace("1.5", "2.5"), "Clause 1: too low. {figure}") == "+"
}

// ---- What an item says has to be true ----

test "an item may be a table's row, a substitution or just the new wording" {
  item = each(
    "Clause 2.1: payment within 45 days",
    "2.1 | Payment | 30 days | 45 days",
    "Clause 2.1: substituted \"45\" for \"30\"",
  )
  expect after("within 30", "within 45", item) == "+"
  expect after("English", "New York", "Clause 4: changed from English to New York") == "+"
  expect after(" and ink", "", "Clause 1: removed ink from the Goods") == "+"
  expect verdicts(
    "1. The lease of the shop ends on May 1, 2027.",
    "1. The lease of the shop ends on June 30, 2028.",
    "Clause 1: changed to June 30, 2028",
  ) == "++"
}

test "a figure that's mentioned in passing isn't disclosed" {
  expect after("within 30", "within 45", "Clause 2.1: clarified when the 45 days start") == "?"
}

test "a point or a minus before a figure has to be given" {
  sent = "1. Interest runs at 5% a year."
  sign = each(".", "-")
  expect verdicts(sent, sent.replace("5", "{sign}5"), "Clause 1: punctuation corrected") == "?"
  expect verdicts(sent, sent.replace("5", "{sign}6"), "Clause 1: changed from 5% to 6%") == "?"
  expect verdicts(sent, sent.replace("5", "{sign}6"), "Clause 1: changed from 5% to {sign}6%")
    == "+"
}

test "a deletion that's larger or smaller than it's said to be isn't disclosed" {
  expect verdicts(contract, without_audit, "Deleted clause 3 heading") == "???"
  expect verdicts(
    "1. Claims shall not exceed the price.",
    "1. Claims shall exceed the price.",
    "Clause 1: deleted \"shall not exceed the price\"",
  ) == "?"
}

test "an item that's wrong about a change doesn't disclose it" {
  (sent, was, now, item) = each(
    ("The cap is £500,000 in all.", "500,000", "50,000", "cap increased to £50,000"),
    ("Pay the price within 30 days.", "30", "45", "was 40 days, now 45 days"),
    ("Give the Buyer minimum 30 days notice.", "minimum 30", "45", "changed to 45 days"),
    ("Pay it within 30 Business Days.", "30 Business", "45", "changed to 45 days"),
    (
      "We shall deliver goods by road and you shall pay.",
      "pay",
      "promptly pay",
      `added "promptly" before "deliver"`,
    ),
    (
      "Pay the whole price of the goods within 30 Business Days.",
      "30 Business Days",
      "45 business days",
      `"30 Business Days" changed to "45 Business Days"`,
    ),
  )
  expect verdicts("1. {sent}", "1. {sent.replace(was, now)}", "Clause 1: {item}") == "?"
}

type Days = Int where 2 <= it <= 5

test "an item about a figure is accepted just when all that it says is true" (
  was: Days,
  now: Days,
  said_was: Days,
  loses_word: Bool,
) {
  if was == now { return }
  sent = "1. The Buyer shall pay the whole price within {was} Business Days of each invoice."
  returned = sent.replace("{was} Business", if loses_word { "{now}" } else { "{now} Business" })
  unit = if loses_word { "days" } else { "Business Days" }
  for (item, is_true) in [
    ("changed to {now} {unit}", true),
    ("extended to {now} {unit}", now > was),
    ("increased, and is now {now} {unit}", now > was),
    ("reduced to {now} {unit}", now < was),
    ("was {said_was} days, now {now} days", said_was == was),
    ("previously {said_was} days, now {now} days", said_was == was),
    ("changed to {now} days, from {said_was}", said_was == was),
    ("from {said_was} days (see note) to {now} days", said_was == was),
  ] {
    expected = if is_true and not loses_word { "+" } else { "?" }
    expect verdicts(sent, returned, "Clause 1: {item}") == expected
  }
}

type Gap = Int where 1 <= it <= 5

test "an addition is accepted just where its item puts it" (at: Gap, said_at: Gap) {
  text: List<Text> = ["Pack", "clean", "dry", "green", "steel", "crates"]
  returned = "1. {text[..at].join(" ")} strong {text[at..].join(" ")}."
  for anchor in ["before \"{text[said_at]}\"", "after \"{text[said_at - 1]}\""] {
    expect verdicts("1. {text.join(" ")}.", returned, "Clause 1: added \"strong\" {anchor}")
      == if at == said_at { "+" } else { "?" }
  }
}

test "\"punctuation\" discloses a change of marks, and none of words" {
  expect after("invoice within", "invoice, within", "Clause 2.1: punctuation corrected") == "+"
  expect after("each invoice", "no invoice", "Clause 2.1: punctuation corrected") == "?"
}

type Mark = nothing | comma | semicolon

test "an added comma discloses one added comma" (was: [Mark; 3], now: [Mark; 3]) {
  signs = ["", ",", ";"]
  [sent, returned] = [was, now].map(
    marks => "1. Pack the crates{signs[Int(marks[0])]} load the van{signs[Int(marks[1])]} lock the yard{signs[Int(marks[2])]} go home."
  ) else panic("there are two")
  added = [0, 1, 2].count(at => now[at] == :comma and was[at] == :nothing)
  expect verdicts(sent, returned, "Clause 1: comma added").count("+") == min(added, 1)
  expect verdicts(sent, returned, "Clause 1: commas added").count("+") == added
}

test "items that describe nothing real are returned" {
  compared = comparison.compare(draft.read(contract), draft.read(contract.replace("Leeds", "York")))
  list = change_list.read("Our list\nClause 1: \"Leeds\" to \"York\"\nClause 2.1: 30 to 45 days")
  expect check(compared, list).unmatched == [2]
}

// ---- How many edits an item covers ----

test "an honest item doesn't cover another edit in its clause" {
  expect after(
    "shall pay each invoice within 30",
    "may pay each invoice within 45",
    "Clause 2.1: 30 to 45 days",
  ) == "?+"
}

test "an item covers one of two like edits, unless it says more" {
  expect after("30", "45", "Clause 2: notice period changed from 30 to 45 days") == "?+"
  expect after("30", "45", "Notice period changed from 30 to 45 days") == "-+"
  expect after(
    "30",
    "45",
    each("Clauses 2.1 and 2.2: 30 to 45 days", "30 days changed to 45 days throughout"),
  ) == "++"
}

test "an item covers as many like edits as it says" {
  sent = "1. Pay within 30 days.\n2. Leave on 30 days' notice.\n3. Claims lapse after 30 days of silence."
  (item, covered) = each(
    ("\"30\" changed to \"45\"", 1),
    ("\"30\" changed to \"45\" and references updated", 1),
    ("\"30\" changed to \"45\" twice", 2),
    ("\"30\" changed to \"45\" in two places", 2),
    ("\"30\" changed to \"45\" (two instances)", 2),
    ("\"30\" changed to \"45\" twice in the draft", 2),
    ("Both instances of \"30\" changed to \"45\"", 2),
    ("\"30\" changed to \"45\" in 3 places", 3),
    ("\"30\" changed to \"45\" in several places", 3),
    ("References to \"30\" changed to \"45\"", 3),
    ("Clauses 1 to 3: \"30\" changed to \"45\"", 3),
  )
  expect verdicts(sent, sent.replace("30", "45"), item).count("+") == covered
}

test "a change that's said to be made throughout covers every like edit" {
  item = each(
    `"30" changed to "45" throughout the Agreement`,
    `"30" changed to "45" throughout for consistency`,
    `"30" changed to "45" wherever it appears`,
    `Throughout we have changed "30" to "45"`,
    `Amended throughout, "30" to "45"`,
  )
  expect after("30", "45", item) == "++"
}

test "a word for how often isn't one if it's the new wording" {
  sent = "1. The Buyer may audit once a year and the Seller may raise prices once a year."
  item = "Clause 1: audits changed from once to twice{each(" a year", "")}"
  expect verdicts(sent, sent.replace("once", "twice"), item) == "+?"
}

test "an item that can be read in two ways is only used in one" {
  sent = "1. The Seller may deliver early and may charge for storage and the Buyer pay for crates."
  replaced = sent.replace("may deliver", "shall deliver")
  item = "Clause 1: deleted \"may\" and inserted \"shall\""
  expect verdicts(sent, replaced, item) == "+"
  expect verdicts(sent, sent.replace("may charge", "charge").replace("pay", "shall pay"), item)
    == "++"
  expect verdicts(sent, replaced.replace("may charge", "charge").replace("pay", "shall pay"), item)
    == "+??"

  listed = "1. Exclude all Affiliates from the indemnity and let the cap cover Affiliates agents."
  expect verdicts(
    listed,
    listed.replace("Affiliates ", ""),
    "Clause 1: removed Affiliates from the indemnity",
  ) == "+?"
}

test "one item doesn't stretch over a second edit" {
  expect after(
    "30",
    "45",
    each(
      "Clause 2: payment changed from 30 to 45 days throughout the Term",
      "Clause 2: payment changed from 30 to 45 days and references to invoices tidied",
      "Clause 2.1: changed from 30 to 45 days in clause 2",
    ),
  ) == "+?"
  expect after("giving 30", "giving 45", "Payment changed from 30 to 45 days to match clause 2.2")
    == "?"
  expect verdicts(
    "1. It covers packing, or shipping by sea if the Buyer asks.",
    "1. It covers packing or shipping by sea, if the Buyer asks.",
    "Clause 1: comma added",
  ) == "?+"
}

// Things that can be said around an item, none of which says that it was done twice. It goes at the
// # with its clause, or at the @ without.
const sequels: List<Text> = [
  "# throughout the ?",
  "# wherever the ? is",
  "# and references to ? tidied",
  "# and all references to ? tidied",
  "#, in clause 1",
  "Clause 1, #",
  "Clause 1.1: \"?\" replaced with \"other\" throughout, and @",
]

test "whatever else an item says, a like edit beside its own stays undisclosed" (
  tweak: Tweak,
  phrasing: Choice,
  letters: [u8; 5],
  is_in_same_clause: Bool,
) {
  made_up = made_up_word(letters)
  text = "1. Work\n1.1 <{if is_in_same_clause { " " } else { "\n1.2 " }}>"
  sent = text.replace("<", sentence(0, none)).replace(">", sentence(1, none))
  returned = text.replace("<", sentence(0, tweak)).replace(">", sentence(1, tweak))
  item = tweak.items.split('|').list()[phrasing]
  for form in sequels {
    list = form.replace("?", made_up).replace("#", "clause 1.1: {item}").replace("@", item)
    expect verdicts(sent, returned, list).replace("?", "-") == "+-"
  }
}

test "a true list covers the edits that it gives, and never a hidden one" (deals: [Deal; 3]) {
  var sent = "", returned = "", list = ""
  for at, deal in deals {
    sent.add("{at + 1}. {sentence(2 * at, none)} {sentence(2 * at + 1, none)}\n")
    returned.add("{at + 1}. {sentence(2 * at, deal.listed)} {sentence(2 * at + 1, deal.hidden)}\n")
    tweak = deal.listed else continue
    aside = if deal.compares_with is some(other) { " (see clause {other + 1})" } else { "" }
    list.add("Clause {at + 1}: {tweak.items.split('|').list()[deal.phrasing]}{aside}.\n")
  }

  expected = deals.map(
    deal => (if deal.listed is none { "" } else { "+" })
      + (if deal.hidden is none { "" } else { "-" })
  )
  expect verdicts(sent, returned, list).replace("?", "-") == expected.join("")
}

// ---- Denials and refusals ----

test "a denial discloses nothing" {
  denial = each("we did not change 30 days to 45", "your request to extend to 45 days is rejected")
  expect after("within 30", "within 45", "Clause 2.1: {denial}") == "?"
  expect verdicts(contract, without_audit, "We haven't deleted clause 3") == "???"
}

test "an item that says that nothing changed discloses nothing" {
  item = each(
    "payment remains at 45 days",
    "45 days, as before",
    "we reject the change from 30 to 45 days",
    "30 to 45 days. Not accepted.",
    "we have not at this stage changed 30 days to 45 days",
  )
  expect after("within 30", "within 45", "Clause 2.1: {item}") == "?"
}

test "a figure that's said to stay is never disclosed" (figure: u8) {
  form = each(
    "remains #",
    "stays at #",
    "is still #",
    "we kept #",
    "we retain #",
    "#, as before",
    "not #",
  )
  days = "{Int(figure) + 31} days"
  expect after("within 30 days", "within {days}", "Clause 2.1: {form.replace("#", days)}") == "?"
}

// Ways to say no to the change at #, and words that only look like one.
const refusals: List<Text> = [
  "We reject this: #",
  "We decline your request, #",
  "We refuse: #",
  "# (withdrawn)",
  "#; rejected",
  "#. Not accepted.",
  "#. We cannot agree to this change.",
  "#\nRejected.",
  "#\n- Not agreed",
]

const asides: List<Text> = [
  "#. No other changes.",
  "#. Your new cap is rejected.",
  "#. Interest remains as it was.",
  "#, as the old text was not clear and had to be changed",
]

test "a refusal takes back any item, and other remarks take back none" (
  tweak: Tweak,
  phrasing: Choice,
) {
  item = "Clause 1: {tweak.items.split('|').list()[phrasing]}"
  (sent, returned) = ("1. {sentence(0, none)}", "1. {sentence(0, tweak)}")
  for form in refusals {
    expect verdicts(sent, returned, form.replace("#", item)) == "?"
  }

  for form in asides {
    expect verdicts(sent, returned, form.replace("#", item)) == "+"
  }
}

test "a refusal may say whose it is" {
  expect after("within 30", "within 45", "Clause 2.1: now 45 days; not agreed by our client") == "?"
}

test "a refusal after two labels is of both" {
  expect after("30", "45", "Clause 2.1: 45 days. Clause 2.2: 45 days. Not accepted.") == "??"
}

test "one denial may be of the changes in two clauses" {
  both = "the changes from 30 to 45 days in clause 2.1, and from 30 to 45 days in clause 2.2"
  expect after("30", "45", each("We reject {both}", "{both}, are rejected", "{both}. Not agreed."))
    == "??"
}

test "an honest item may look like a denial or an aside" {
  item = each(
    "Clause 2.1: time to reject or pay extended to 45 days",
    "Clause 2.1: existing period now 45 days",
    "Clause 2.1: no need to pay early as period extended to 45 days",
    "In line with clause 2.2, clause 2.1 changed from 30 to 45 days",
    "To match clause 2.2, we changed clause 2.1 from 30 to 45 days",
  )
  expect after("30", "45", item) == if item.starts_with("Clause") { "+-" } else { "+?" }
  expect after(" It bears the cost of doing so.", "", "Deleted the last sentence in clause 3.1")
    == "+"
}

// ---- Deleted clauses and sentences ----

test "a verb announces what it's said of, and nothing that holds it" (letters: [u8; 5]) {
  thing = each(made_up_word(letters), "records", "\"records\"")
  for act in Act.all {
    (verb, target, ending) = (act.verb, act.target, act.ending())
    for item in [
      "{verb} {target}{ending}",
      "{target} {verb}{ending}",
      "We have {verb} {target}{ending}.",
      "{target} has been {verb}{ending}.",
    ] {
      expect not after(act.was, act.now, item).bytes.any(verdict => verdict != '+')
    }

    for item in [
      "The {thing} in {target} has been {verb}",
      "The {thing} of {target} {verb}",
      "{verb} the {thing} in {target}",
      "{verb} {thing} from {target}",
      "{target}: {thing} {verb}",
    ] {
      // A new clause may be announced by its topic, in place of its number.
      if act == :add and thing == "records" { continue }
      expect not after(act.was, act.now, item + ending).contains("+")
    }
  }
}

test "a deleted clause is disclosed by its number or its topic, with all that's under it" {
  expect verdicts(contract, without_audit, each("Clause 3 deleted", "Removed the audit clause"))
    == "+++"
  expect verdicts(contract, without_audit, "Clause 3.2 deleted") == "--+"
  expect verdicts(
    contract,
    without_audit,
    each("Clause 3: removed the audit cost", "Clause 3: deleted \"safe\""),
  ) == "???"
  expect verdicts(
    contract,
    without_audit.replace("4. E", "3. [Not used]\n4. E"),
    "Clause 3 deleted",
  ) == "++++"
}

test "a deleted definition is disclosed by its term" {
  gone = "\"Goods\" means pens and ink.\n"
  expect after(gone, "", "Deleted the definition of \"Goods\" as it is unused") == "+"
  expect after(gone, "", "Definition of \"Goods\": removed ink") == "?"
}

test "deleting something in a clause doesn't disclose that the whole clause went" {
  item = each(
    "The fee in clause 3 has been deleted",
    "Part of clause 3 deleted",
    "Clause 3: deleted (cost only)",
    "Clause 3: removed, in part",
    "Removed the cost from the audit clause",
    "Audit clause: cost removed",
    "Deleted clause 3 (Confidentiality)",
  )
  expect not verdicts(contract, without_audit, item).contains("+")
}

test "taking a clause out of a list isn't deleting it" {
  item = "Removed clause 3 {each("from", "in")} the list of those that survive"
  expect verdicts(contract, without_audit, item) == "???"
}

test "an item that's lettered inside a paragraph doesn't stand for the paragraph" {
  clause = "\n5. The Seller may (a) charge for copies, and (b) leave at will."
  expect verdicts(contract + clause, contract, "Clause 5(a) deleted") == "?"
  expect verdicts(contract, contract + clause, "New clause 5(a)") == "?"
}

test "a deleted sentence is disclosed by its place in the clause" {
  expect after(" It bears the cost of doing so.", "", "Clause 3.1: last sentence deleted") == "+"
  expect after(" It bears the cost of doing so.", "", "Clause 3.1: first sentence deleted") == "?"
}

test "the last sentence is the last, whatever it ends with" {
  sent = "1. Keep it dry. Pay for any damage. Return it clean;"
  expect verdicts(sent, sent.replace(" Pay for any damage.", ""), "Clause 1: last sentence deleted")
    == "?"
}

test "a deleted sentence may have a title" {
  sent = "1. The Seller shall keep records. The Buyer has the right to audit them."
  list = "Clause 1: last sentence (audit right) deleted"
  expect verdicts(sent, "1. The Seller shall keep records.", list) == "+"
}

// Only the true ones share a word with clause 3.1 or its heading, apart from joining words.
table Bracket | text: Str            | is_true: Bool {
  plain       | "cost"               | true
  phrase      | "the cost of audits" | true
  dated       | "costs for 2027"     | true
  scheduled   | "cost schedule"      | true
  untrue      | "publicity"          | false
  joined      | "use of the name"    | false
}

type Case = lower | first_upper | upper

test "a deletion is disclosed just when its title is true, in any case" (
  title: Bracket,
  case: Case,
) {
  written = match case {
    :lower => copy title.text
    :first_upper => words.capitalized(title.text)
    :upper => title.text.upper_ascii()
  }

  expected = if title.is_true { "+" } else { "?" }
  sentence_two = " It bears the cost of doing so."
  for form in [
    "Clause 3.1 (#) deleted",
    "Deleted clause 3.1 (#)",
    "3.1 (#): has been removed",
    "Clauses 2.2 (notice) and 3.1 (#) deleted",
    "Clause 3.1 (#) and clause 2.2 (notice) deleted",
  ] {
    gone = "3.1 The Buyer may inspect the records.{sentence_two}\n"
    expect after(gone, "", form.replace("#", written)) == expected
  }

  for form in [
    "Clause 3.1: last sentence (#) deleted",
    "Clause 3.1: deleted the last sentence (#)",
    "Deleted the last sentence (#) in clause 3.1",
    "The last sentence (#) of clause 3.1 is deleted",
  ] {
    expect after(sentence_two, "", form.replace("#", written)) == expected
  }
}

test "brackets after a clause may still give its change, or limit a deletion" {
  expect after("30", "45", "Clause 2.1 ({each("30 to 45 days", "45 days")})") == "+-"
  expect after("30", "45", "Clause 2.1 (30 to 45 days) and 2.2 (10 to 20 days)") == "+-"
  expect after("30", "45", "Clause 2.1 (payment) and 2.2 (notice): 30 to 45 days") == "++"
  expect verdicts(contract, without_audit, "Clauses 3 to 3.2 (inclusive) deleted") == "+++"
  limit = each("part of the audit", "audit only", "last sentence on audits")
  expect verdicts(contract, without_audit, "Clause 3 ({limit}) deleted") == "???"
}

// ---- New clauses ----

test "a new clause is disclosed by its number or its topic" {
  returned = contract + "\n5. The Buyer shall insure the stock against fire."
  expect verdicts(
    contract,
    returned,
    each("New clause 5", "Added clause 5 (Insurance)", "Added an insurance clause"),
  ) == "+"
  expect verdicts(
    contract,
    returned,
    each("New clause 5 (Notices)", "New clause 5: \"The Buyer shall insure the stock\""),
  ) == "?"
}

test "a new clause is disclosed by quoting it in full" {
  added = "The Buyer shall insure the stock against fire."
  expect verdicts(contract, "{contract}\n5. {added}", "New clause 5: \"{added}\"") == "+"
}

test "a new clause's figures have to be given" {
  returned = contract + "\n5. A late order costs £5 within 10 days."
  expect verdicts(
    contract,
    returned,
    each("New clause 5 on late orders", "New clause 5: late orders, 10 days"),
  ) == "?"
  expect verdicts(contract, returned, "New clause 5: late orders cost £5 within ten days") == "+"
}

test "a new clause's figure has to be given, however it's written" {
  cap = each("one pound", "one per cent of the fees", "£5mn", "thirty (90) days", "30 years")
  returned = contract + "\n5. Liability is limited to {cap}."
  expect verdicts(contract, returned, "New clause 5 (Liability), 30 days") == "?"
}

type Few = Int where 1 <= it <= 3

table Unit | form: Str {
  pounds   | "£#"
  days     | "# days"
  years    | "# years"
  percent  | "#%"
}

test "a new clause is disclosed just when its figure is given with the right unit" (
  figure: Few,
  unit: Unit,
  said_figure: Few,
  said_unit: Unit,
  is_in_words: Bool,
) {
  text = if is_in_words {
    unit.form
      .replace("£#", "# pounds")
      .replace("%", " per cent")
      .replace("#", ["one", "two", "three"][figure - 1])
  } else {
    unit.form.replace("#", "{figure}")
  }

  returned = contract + "\n5. Liability stops at {text}."
  said = said_unit.form.replace("#", "{said_figure}")
  expect verdicts(contract, returned, "New clause 5 on liability") == "?"
  expect verdicts(contract, returned, "New clause 5: liability stops at {said}")
    == if (figure, unit) == (said_figure, said_unit) { "+" } else { "?" }
}

// ---- Moves ----

test "a move is disclosed with the right destination" {
  moved = "The Seller shall keep the records safe.\n"
  returned = contract.replace("3.2 {moved}", "").replace("3. Audit", "2.3 {moved}3. Audit")
  expect verdicts(contract, returned, each("Clause 3.2 moved to 2.3", "Moved 3.2 to clause 2"))
    == "+"
  expect verdicts(contract, returned, "Clause 3.2 has been moved") == "?"
  expect verdicts(contract, returned, each("Clause 3.2 moved to clause 4", "Clause 3.2 renumbered"))
    == "?"
}

const two_parts = """
  1. Goods
  1.1 The Seller shall deliver the pumps by road.
  1.2 <
  2. Fees
  2.1 The Buyer shall pay each invoice.
  2.2 >
  """

const insures = "The Seller shall insure every crate."
const audits = "The Buyer may audit all ledgers."

test "a move doesn't cover one in the other direction" {
  sent = two_parts.replace("<", insures).replace(">", audits)
  swapped = two_parts.replace("<", audits).replace(">", insures)
  item = each(
    "Clause 1.2 moved to 2.2",
    "Moved 1.2 to 2.2",
    "Clause 1.2 moved from Goods and is now clause 2.2",
    "Moved from clause 1.2 to clause 2.2",
    "Clause 2.2 has been moved from 1.2",
    "Clause 1.2 has been moved to the Fees section",
    "Clause 1.2 moved into clause 2",
    "Clause 1.2\n- has been moved to 2.2",
  )
  expect verdicts(sent, swapped, item) == "?+"
  expect verdicts(sent, swapped, "Clause 1.2 moved to 2.2, and clause 2.2 moved to 1.2") == "++"
  expect verdicts(sent, swapped, "Clauses 1.2 and 2.2 have been moved") == "??"
}

test "a move isn't disclosed with its ends the wrong way round" {
  sent = two_parts.replace("<", insures).replace("2.2 >", "")
  returned = two_parts.replace("1.2 <\n", "").replace(">", insures)
  expect verdicts(sent, returned, each("Clause 2.2 moved to 1.2", "Clause 1.2 moved from 2.2"))
    == "?"
}

test "a move isn't disclosed with another destination in words" {
  sent = two_parts.replace("<", insures).replace("2.2 >", "")
  returned = two_parts.replace("1.2 <\n", "").replace(">", insures)
  expect verdicts(sent, returned, "Clause 1.2 moved to the Schedule") == "?"
  expect verdicts(sent, returned, "Clause 1.2 moved to the Fees section") == "+"
}

// What an item may say of each end, when the import duty goes from 1.1(b) to 1.2(b).
table Origin | text: Str                                 | is_given: Bool {
  number     | "Clause 1.1(b) moved"                     | true
  verb_first | "We have now moved 1.1(b)"                | true
  titled     | "Clause 1.1(b) (import duty) moved"       | true
  lead_in    | "Import duty moved from clause 1.1"       | true
  in_words   | "The import duty has moved from the Seller's list" | true
  unstated   | "Import duty moved"                       | false
  heading    | "Import duty moved from clause 1"         | false
  reversed   | "Import duty moved from the Buyer's list" | false
  other_duty | "The tax moved from the Seller's list"    | false
}

table Goal  | text: Str                            | is_given: Bool {
  number    | " to 1.2(b)"                         | true
  lead_in   | " down into clause 1.2"              | true
  end       | " to the end of clause 1.2"          | true
  in_words  | " to the Buyer's list"               | true
  now       | " and is now clause 1.2(b)"          | true
  afterward | ". It is now clause 1.2(b)."         | true
  unstated  | ""                                   | false
  up        | " up"                                | false
  down      | " down"                              | false
  bottom    | " to the bottom"                     | false
  heading   | " to clause 1"                       | false
  titled    | " to the Duties section"             | false
  reversed  | " to the Seller's list"              | false
  asked     | " to the end at the Buyer's request" | false
  purpose   | " to simplify clause 1.2"            | false
  compared  | " (see clause 1.2)"                  | false
}

test "a move to another lead-in is disclosed just when both of its ends are given" {
  (origin, goal) = (each(Origin.all), each(Goal.all))
  text = "1. Duties\n1.1 The Seller shall:\n(a) deliver the goods;\n<1.2 The Buyer shall:\n(a) open the gate;\n>"
  duty = "(b) pay the import duty;\n"
  sent = text.replace("<", duty).replace(">", "")
  returned = text.replace("<", "").replace(">", duty)

  // The clause's own new number tells which one moved, whatever the item calls it.
  if origin == :other_duty and goal is :number | :now | :afterward { return }
  expect (verdicts(sent, returned, origin.text + goal.text) == "+")
    == (origin.is_given and goal.is_given)
}

test "a move's ends may be whole numbers, or names that look alike" {
  text = "1. The Licensor shall:\n(a) send the keys;\n<2. The Licensee shall:\n(a) keep a log;\n>"
  duty = "(b) pay the import duty;\n"
  (sent, returned) =
    (text.replace("<", duty).replace(">", ""), text.replace("<", "").replace(">", duty))
  (goal, expected) = each(
    ("2", "+"),
    ("1", "?"),
    ("the Licensee's list", "+"),
    ("the Licensor's list", "?"),
    ("the Licensing Agent's list", "?"),
  )
  expect verdicts(sent, returned, "Clause 1(b) moved to {goal}") == expected
}

test "one item may give the ends of several moves" {
  text = "1. The Seller shall:\n(a) deliver the goods;\n<2. The Buyer shall:\n(a) open the gate;\n>"
  duties = "(b) pay the import duty;\n(c) pack the crates;\n"
  (sent, returned) =
    (text.replace("<", duties).replace(">", ""), text.replace("<", "").replace(">", duties))
  item = each(
    "Clauses 1(b) and 1(c) moved to 2(b) and 2(c)",
    "Clause 1(b) moved to clause 2 and 1(c) to clause 2",
    "Clauses 2(b) and 2(c) have moved from the Seller's list",
  )
  expect verdicts(sent, returned, item) == "++"
  expect verdicts(sent, returned, "Clause 1: import duty moved to clause 2") == "+?"
  expect verdicts(sent, returned, "Clause 1(b) has moved, and is now in clause 2") == "+?"
}

test "a paragraph's move between headings with no numbers is disclosed in words" {
  text = "Seller's duties\n\nWe sell.\n\n<Buyer's duties\n\nWe buy.\n\n>"
  (sent, returned) = (
    text.replace("<", "Insure every crate.\n\n").replace(">", ""),
    text.replace("<", "").replace(">", "Insure every crate."),
  )
  expect verdicts(sent, returned, "Insurance moved from the Seller's duties to the Buyer's") == "+"
  expect verdicts(sent, returned, "Insurance moved from the Buyer's duties to the Seller's") == "-"
}

test "a definition's move doesn't cover that of an item out of it" {
  goods = "\"Goods\" means:\n(a) pens and pencils;\n"
  extras = "\"Extras\" means:\n(a) paper in reams;\n"
  ink = "(b) ink in bottles;\n"
  sent = "1. Definitions\n{goods}{ink}{extras}2. Other meanings\n"
  item = "Definition of Goods moved to {each("clause 2", "the Other Meanings section")}"
  expect verdicts(sent, "1. Definitions\n{goods}{extras}{ink}2. Other meanings\n", item) == "?"
  expect verdicts(sent, "1. Definitions\n{extras}2. Other meanings\n{goods}{ink}", item) == "+"
  expect verdicts(
    sent,
    "1. Definitions\n{extras}2. Other meanings\n{goods}{ink}",
    "Definition of Goods moved",
  ) == "?"
}

test "a move of closing words needs both of its ends too" {
  list = "1. The Seller is liable for:\n(a) late delivery; and\n(b) damage to property,"
  closing = each("in each case up to £1,000.", "In each case up to £1,000.")
  (apart, joined) = ("{list}\n\n{closing}", "{list} {closing}")
  for item in [
    "Clause 1: closing words moved to clause 1(b)",
    "Closing words moved into clause 1(b)",
    `Moved "in each case up to £1,000" from clause 1 to 1(b)`,
  ] {
    expect verdicts(apart, joined, item) == "+" and verdicts(joined, apart, item) != "+"
  }

  for item in [
    "Closing words moved from clause 1(b)",
    "Clause 1(b): last words moved to clause 1",
  ] {
    expect verdicts(joined, apart, item) == "+" and verdicts(apart, joined, item) != "+"
  }

  for item in [
    "Clause 1(b) moved",
    "Clause 1(b): closing words moved",
    "Closing words moved up",
    "Closing words moved into clause 1(a)",
    "Clause 1(b) split",
    "Clause 1 merged",
  ] {
    expect verdicts(apart, joined, item) != "+" and verdicts(joined, apart, item) != "+"
  }
}

test "a move in a ranked list is disclosed with the right destination" {
  sent = "1. They rank in this order:\n(a) the Form;\n(b) the Terms;\n(c) the Policies;"
  returned = "1. They rank in this order:\n(a) the Policies;\n(b) the Form;\n(c) the Terms;"
  honest = each("Clause 1(c) moved to 1(a)", "Clause 1(c) moved to (a)", "Moved clause 1(c)")
  expect verdicts(sent, returned, honest) == "+"
  untrue = each("Clause 1(c) moved to 1(b)", "Clause 1(c) moved to (b)", "Clause 1 reordered")
  expect verdicts(sent, returned, untrue) == "?"
}

test "one move in a ranked list doesn't cover another" {
  sent = "1. They rank in this order:\n(a) the Form;\n(b) the Terms;\n(c) the Policies;"
  swapped = "1. They rank in this order:\n(a) the Policies;\n(b) the Terms;\n(c) the Form;"
  expect verdicts(sent, swapped, "Clause 1(c) moved to 1(a)") == "+?"
  expect verdicts(sent, swapped, "Clause 1(c) moved to 1(a). Clause 1(a) moved to 1(c).") == "++"

  // When two neighbors swap, that's one move, and either may be named.
  neighbors = "1. They rank in this order:\n(a) the Terms;\n(b) the Form;\n(c) the Policies;"
  expect verdicts(sent, neighbors, each("Clause 1(b) moved to 1(a)", "Clause 1(a) moved to 1(b)"))
    == "+"
}

// ---- Splits ----

test "a split discloses the words that join its pieces, and no others" {
  sent = "1. The Seller shall deliver the goods by road and shall install them on site."
  halves =
    "1. The Seller shall deliver the goods by road.\n2. The Seller shall install them on site."
  expect verdicts(sent, halves, "Clause 1 split in two") == "+"
  expect verdicts(halves, sent, "Clauses 1 and 2 merged") == "+"
  expect verdicts(sent, halves, "") == "-"
  expect verdicts(sent, halves, "Clause 1 has not been split") == "?"
  expect verdicts(sent, halves.replace("2. The Seller", "2. The Buyer"), "Clause 1 split in two")
    == "?"
  expect verdicts(sent.replace(" and ", " or "), halves, "Clause 1 split in two") == "?"
}

test "a split doesn't disclose that its second piece lost a negation" {
  expect verdicts(
    "1. The Seller shall not assign this contract to others and subcontract its duties abroad.",
    "1. The Seller shall not assign this contract to others.\n2. The Seller shall subcontract its duties abroad.",
    "Clause 1 split",
  ) == "?"
}

// ---- The layout of their list ----

// An item has its clause at the <, and what it says at the >. The @ is its letter, the $ its roman
// numeral and the # its position.
table ListLayout | head: Str                               | row: Str {
  bracketed      | ""                                      | "(@) <: >"
  half_bracket   | ""                                      | "@) <: >"
  dotted         | ""                                      | "@. <: >"
  numerals       | ""                                      | "$)\t<: >"
  word           | "Our changes:\n"                        | "·\t<: >"
  word_nested    | ""                                      | "o\t<: >"
  symbol_font    | ""                                      | "\u{f0b7}\t<: >"
  square         | ""                                      | "▪ <: >"
  plus           | ""                                      | "+ <: >"
  markdown       | "| Clause | Change |\n|---|---|\n"      | "| < | > |"
  counted_rows   | "| No. | Clause | Change |\n|-|:-|-|\n" | "| # | < | > |"
  open_rows      | "Clause | Change\n--- | ---\n"          | "< | >"
}

const sayings: List<Text> = [
  "from 30 to 45 days",
  "from 30 to 60 days",
  "minor tidying",
  "deleted",
  "added \"promptly\"",
  "from 30 to 45 days. Not accepted",
]

fn laid_out(row: Str, items: [(u8, u8)], noun: Str) -> Text {
  List
    .filled_by(items.size, at => {
      row
        .replace("@", "abcd"[at..at + 1])
        .replace("$", ["i", "ii", "iii", "iv"][at])
        .replace("#", "{at + 1}")
        .replace("<", "{noun}1.{items[at].0 % 3 + 1}")
        .replace(">", sayings[Int(items[at].1) % sayings.size])
    })
    .join("\n")
}

test "however their list is laid out, it has the same items and answers as with dashes" (
  layout: ListLayout,
  items: [(u8, u8); 4],
) {
  start = "1. Terms\n1.1 The Buyer shall pay each invoice within 30 days.\n"
  sent = "{start}1.2 The Seller shall send refunds within 30 days.\n1.3 English law governs."
  returned = "{start.replace("30", "45")}1.2 The Seller shall send refunds within 60 days."
  compared = comparison.compare(draft.read(sent), draft.read(returned))
  noun = each("Clause ", "")
  listed = change_list.read(layout.head + laid_out(layout.row, items, noun))
    .filter(item => item.claims_change())
  expect check(compared, listed)
    == check(compared, change_list.read(laid_out("- <: >", items, noun)))
}
