fn numbers(cited: [Citation]) -> Text {
  cited.flat_map(citation => citation.cited.map(each => each.number)).join("+")
}

// Shows each item's line, and the clauses that each of its statements cites.
fn places(list: Str) -> Text {
  read(list)
    .map(item => "{item.line}:{item.statements.map(each => numbers(each.about())).join(",")}")
    .join(" ")
}

fn only(item: Str) -> Statement { read(item)[0].statements[0] }

test "the list's own numbers aren't clauses" {
  expect places("1. Clause 4.2 amended\n2. 5.1: amended\n7. Audit: deleted") == "1:4.2 2:5.1 3:7"
}

test "an item may be wrapped" {
  expect places("- Clause 4.2 changed from\n  30 to 45 days.\n- Clause 5 deleted") == "1:4.2 3:5"
  expect places("Clause 4.2: added \"and the\nSeller\"\nClause 5 deleted") == "1:4.2 3:5"
}

test "items under a heading are about its clause" {
  expect places(
    "Clause 4 (Payment)\n- 30 changed to 45\n- added \"net\"\n- Clause 5 deleted\n- typos corrected"
  ) == "2:4 3:4 4:5 5:"
}

test "each change in an item keeps its own clause" {
  expect places("Clause 4: 30 to 45 days; added \"net\"; clause 5: £1 to £2") == "1:4,4,5"
  expect places("Clause 4 deleted and clause 5 amended for clarity") == "1:4,5"
}

test "a citation in a quotation is wording" {
  expect places("Clause 4: added \"subject to clause 9\"") == "1:4"
}

test "an item may say that a whole clause was deleted" {
  item = each(
    "Clause 7 deleted.",
    "Deleted old clause 7",
    "Clause 7 (Audit): has been removed in full",
    "7: deleted",
  )
  expect numbers(only(item).deleted()) == "7"
  expect numbers(only("Clause 7 and clause 8 deleted").deleted()) == "7+8"
}

test "a deletion from a clause isn't one of the clause" {
  item = each(
    "Clause 7: deleted the audit fee",
    "Deleted reference to clause 7 in clause 9",
    "Fee removed from clause 7",
  )
  expect only(item).deleted().is_empty()
}

test "an item may say that a clause is new, but adding a reference to it doesn't" {
  expect numbers(
    only(each("New clause 7 on audits", "Added clause 7: audits", "Clause 7 has been inserted"))
      .added()
  ) == "7"
  expect only("Added a reference to clause 7").added().is_empty()
}

test "an item may name definitions by their terms" {
  item = each(
    "Definition of \"Business Day\" amended",
    "Amended the Business Day definition",
    "New definition of Business Day",
  )
  expect only(item).terms == [["busine", "day"]]
}

test "a letter inside a quotation or brackets starts no item, unless a clause comes next" {
  expect places("a) Clause 4: added \"It covers:\nb) fire\"\nc) Clause 5 deleted") == "1:4 3:5"
  expect places("a) Clause 4: tidied (as in item\nb) only\nb) Clause 5 deleted") == "1:4 3:5"
  expect places("a) Clause 4: 6\" pipes (sic\nb) Clause 5 deleted") == "1:4 2:5"
}

test "a table's first cell is a clause, unless another cell gives one" {
  expect places("| 4 | 30 to 45 days |\n|---|---|\n| 2 | Clause 5 | deleted |\n|7|deleted|")
    == "1:4 3:5 4:7"
  expect numbers(only("| Clause 7 | Deleted | | Not needed |").deleted()) == "7"
  expect read("| Clause 7 | added \"a | b\" |")[0].text == "Clause 7 | added \"a | b\""
}
