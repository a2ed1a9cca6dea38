import ./qualifiers

fn numbers(text: Str) -> Text {
  qualifiers.cited_in_contract(words.split(text))
    .flat_map(citation => citation.cited.map(cited => ([cited.number] + citation.within).join("@")))
    .join(" ")
}

test "a citation's numbers are read through lists, ranges and titles" {
  expect numbers("clauses 4 (Fees), 5.1, and 6 to 8 survive") == "4 5.1 6 8"
  expect numbers("Section 4.2(a) or (b), and sub-clause 5 (c)") == "4.2(a) 4.2(b) 5 5(c)"
  expect numbers("Exhibits A and B, subject to 4.2") == "Exhibit A Exhibit B 4.2"
}

test "no number of a loosely written list is missed" {
  expect numbers(
    each(
      "clause 4, 5 and/or 6",
      "clause 4 above and 5 & 6",
      "clauses 4 to 5 (inclusive) and 6",
      "clause 4 (Subject to clause 5) and clause 6",
    )
  ) == "4 5 6"
}

test "a quantity after a citation isn't cited" {
  expect numbers("under clause 5, 10 copies") == "5"
  expect numbers("under clause 5 and 30 days later") == "5"
}

test "a hyphen in an attachment's number is told from a dash" {
  expect numbers("Exhibit A-1 {each("and", "to")} A-2") == "Exhibit A-1 Exhibit A-2"
  expect numbers("Exhibits 1-2 and 1-3") == "Exhibit 1-2 Exhibit 1-3"
  expect numbers("Schedules 1-3 and 5-7") == "Schedule 1 Schedule 3 Schedule 5 Schedule 7"
  expect numbers(
    each("Schedule 1 - 2 copies", "Schedule 1—a copy", "Schedule 1—30 days", "Schedule 1-Fees")
  ) == "Schedule 1"
}

fn document(text: Str) -> Document { find_all(words.split(text))[0].document }

test "the words after a citation say which document is meant" {
  expect document("section 5 of the Companies Act 2006") == :other
  expect document("Art. 28 GDPR") == :other
  expect document("paragraph 5 of these Conditions") == :this
  expect document("section 5 of the Lease") == :perhaps_other
  expect document(each("clause 5 of this Deed", "clause 5 of the Agreement")) == :this
  expect document("notice under clause 5 of any breach") == :unstated
}
