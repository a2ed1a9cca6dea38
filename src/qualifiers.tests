fn numbers(found: [Citation]) -> Text {
  found
    .flat_map(citation => citation.cited.map(cited => ([cited.number] + citation.within).join("@")))
    .join(" ")
}

test "one citation narrows another in a contract and in their list, where the wording is sure" {
  (text, expected) = each(
    ("paragraph 2 of Part A of Schedule 1", "2@Part A@Schedule 1 Part A@Schedule 1 Schedule 1"),
    ("Schedule 1, paragraph 2", "Schedule 1 2@Schedule 1"),
  )
  expect numbers(cited_in_contract(words.split(text))) == expected
  expect numbers(cited_in_list(words.split(text))) == expected
}

test "looser wording only narrows a citation in a contract" {
  text = words.split("paragraph 2 in Schedule 1")
  expect numbers(cited_in_contract(text)) == "2@Schedule 1 Schedule 1"
  expect numbers(cited_in_list(text)) == "2 Schedule 1"
}

test "both ends of a range are narrowed by what follows it" {
  expect numbers(cited_in_contract(words.split("Section 1 to Section 3 in Article I")))
    == "1@Article I 3@Article I Article I"
}
