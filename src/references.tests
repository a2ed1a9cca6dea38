// Shows the line of each clause that a reference relies on.
fn lines_relied_on(text: Str) -> List<List<Int>> {
  contract = draft.read(text)
  find_all(contract).map((_, reference) => reference.relied_on.map(at => contract.clauses[at].line))
}

test "a reference points to every clause with its number, even if that's none or two" {
  expect lines_relied_on("1. See clause 9.") == [[]]
  expect lines_relied_on("1. See clause 2.\n2. One.\n2. Another.") == [[2, 3]]
}

test "a range relies on its middle" {
  expect lines_relied_on("1. See clauses 2 to 4.\n2. A.\n3. B.\n4. C.") == [[2], [4, 3]]
}

test "a range that repeats its noun is all in one schedule" {
  phrase =
    each("paragraph 1 to paragraph 3 of Schedule 1", "Schedule 1, paragraph 1 to paragraph 3")
  found = lines_relied_on("1. See {phrase}.\nSchedule 1\n1. Rates.\n2. Costs.\n3. Taxes.")
  expect found.flatten() == [3, 5, 4]
}

test "a schedule has numbers of its own" {
  text = """
    1. Fees are in paragraph 1 of Schedule 1.
    Schedule 1
    1. Rates.
    2. See paragraph 1 and clause 1.
    """
  expect lines_relied_on(text) == [[3], [], [3], [1]]
}

test "an item's letter means the nearest list" {
  expect lines_relied_on("1. Do:\n(a) this.\n2. Do:\n(a) that; and\n(b) as paragraph (a) says.")
    == [[4]]
}

test "an item inside a paragraph is known by its opening" {
  found = find_all(draft.read("1. Do (a) this, or (b) that thing.\n2. See clause 1(b).")).values()
  expect found
    == [Reference { phrase: "clause 1(b)", targets: [0], opening: "that thing", relied_on: [0] }]
}

test "\"the preceding clause\" and \"the next clause\" are references" {
  expect lines_relied_on("1. A:\n(a) b.\n2. The preceding clause beats the next clause.\n3. C.")
    == [[1], [4]]
}

test "a section of a statute isn't a reference" {
  expect lines_relied_on("1. See section 1 of the Bribery Act 2010.").is_empty()
}
