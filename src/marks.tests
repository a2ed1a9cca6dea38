// Each # is a place for a mark.
const report = """
  Undisclosed changes:   2 (2 to amounts, deadlines or obligations)
  #
  == UNDISCLOSED: amounts, deadlines and obligations ==
  #

  * AMOUNT: clause 1
    was: Pay £[-5-].
  #
    now: Pay £[+6+].
  #

  * DEADLINE: clause 2 is new
    now: [+Pay today.+]
  #

  == Changed definitions, and the clauses that depend on them ==
  #

  * "Goods" has changed. No clause depends on it.
  #

  == Disclosed changes ==

  #
  * WORDING: clause 3 is new
    now: [+Notices+]
    Line 1 of the list says: New clause 3
    > accept

  == Decisions that fit no change that was found ==
  #

  * WORDING: clause 4 is new
    now: [+Law+]
  #

  == Harmless: numbering and layout ==

  * sent clause 3 is now clause 5
  #
  """

type Spot =
  | summary
  | heading
  | mid_entry
  | first
  | second
  | definitions
  | definition
  | gap
  | unfitted_heading
  | unfitted
  | harmless

fn marked(marks: [(Spot, Str)]) -> Text {
  var text = ""
  for at, piece in "{report}\n".split_text("#\n").list() {
    text.add(piece)
    for (spot, mark) in marks {
      if Int(spot) == at { text.add("{mark}\n") }
    }
  }

  text
}

fn decisions(marks: [(Spot, Str)]) -> Text {
  read(marked(marks)).map(saved => write(saved.decision)).join(" ")
}

fn line_of(text: Str, line: Str) -> Int {
  1 + (text.lines().find_last_where(each => each == line) else panic("the line is there"))
}

test "a file with no marks decides nothing" {
  expect read("").is_empty()
  expect decisions([]) == "> undecided > undecided > undecided"
}

test "an entry is kept as the file has it" {
  text = "\u{feff}" + marked([(:first, "> accept")]).replace("\n", each("\n", "\r\n", "\r"))
  expect read(text)[0] == Saved {
    section: :major,
    lines: ["* AMOUNT: clause 1", "  was: Pay £[-5-].", "  now: Pay £[+6+]."],
    decision: Decision { answer: :accept },
  }
}

test "the ways to write a mark" {
  for (mark, meaning) in [
    ("> accept", "> accept"),
    (">ACCEPT ", "> accept"),
    ("> Accept:", "> accept"),
    ("\n> accept", "> accept"),
    (">\tObject :  See 4.2: Too Low > accept ", "> object: See 4.2: Too Low > accept"),
    ("> UNDECIDED", "> undecided"),
    ("> undecided\n> object\n> undecided", "> object"),
  ] {
    expect decisions([(:first, mark)]) == "{meaning} > undecided > undecided"
  }
}

test "a heading's mark goes to the entries of its section that have none" {
  expect decisions([(:heading, "> accept: fine"), (:first, "> object"), (:second, "> undecided")])
    == "> object > accept: fine > undecided"
}

test "a decision that fitted nothing isn't read back" {
  expect read(marked([(:unfitted, "> accept")])) == read(marked([]))
}

test "an unknown mark is refused" {
  mark = each("> agreed", ">", "> accepted", "> accept it", "> undecided: ask", ">> accept")
  text = marked([(each(Spot.heading, :first, :unfitted), mark)])
  expect read(text) fails Refusal { line, problem: :unknown } and line == line_of(text, mark)
}

test "a second decision is refused, even if it's the same" {
  spot = each(Spot.heading, :first, :unfitted)
  text = marked([(spot, each("> accept", "> object")), (spot, "> object")])
  expect read(text) fails Refusal { line, problem: :second } and line == line_of(text, "> object")
}

test "a mark anywhere else is refused" {
  spot = each(Spot.summary, :definitions, :definition, :gap, :unfitted_heading, :harmless)
  mark = each("> accept", "> undecided")
  text = marked([(spot, mark)])
  expect read(text) fails Refusal { line, problem: :misplaced } and line == line_of(text, mark)
}

test "a mark below other words isn't for the entry above them" {
  expect read(marked([(:first, "\nFor the next one\n> accept")])) fails Refusal {
    problem: :misplaced,
    ..,
  }
}

test "a mark inside an entry is refused, and so is a note that runs on" {
  text = marked([
    each(
      (Spot.mid_entry, "> object: It is"),
      (:first, "> object: It is\nnot agreed."),
      (:heading, "> object: It is\n  not agreed."),
    ),
  ])
  expect read(text) fails Refusal { line, problem: :runs_on }
    and line == line_of(text, "> object: It is")
}
