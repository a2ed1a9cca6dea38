fn described(item: Str) -> Text {
  text = words.split(item)
  read(text, List.filled(text.size, false))
    .map(found => "{found.was?.keys.join(" ") else ""}>{found.now?.keys.join(" ") else ""}")
    .join("|")
}

test "the ways to describe a replacement" {
  expect described(
    each(
      "period extended from 30 days to 45 days",
      "\"30 days\" has been changed to \"45 days\"",
      "replaced 30 days with 45 days",
      "'30 days' replaced by '45 days'",
      "30 days -> 45 days",
      "30 days → 45 days",
      "period: 30 days to 45 days",
      "now 45 days (was 30 days)",
      "increased to 45 days from 30 days",
      "45 days instead of 30 days",
    )
  ) == "=30 day>=45 day"
}

test "the subject of a change isn't its old wording" {
  expect described("Buyer's payment period changed to 45 days") == ">=45 day"
}

test "an addition or a deletion is read with its words" {
  expect described("added the word \"written\" before \"notice\"") == ">written"
  expect described("amended to delete \"promptly\" and \"free\"") == "promptly>|free>"
  expect described("the words \"in full\" have been removed from the end") == "in full>"
  expect described("deleted \"may\" and inserted \"shall\"") == "may>|may>shall|>shall"
}

test "one item may describe two changes" {
  expect described("changed from 30 to 45 days and from £5 to £6") == "=30>=45 day|£ =5>£ =6"
}

test "vague words describe nothing" {
  expect described(each("minor clarifications", "amended for clarity", "not material", "", "\""))
    == ""
}

test "verbs inside a quotation are part of it" {
  expect described("added \"changed from 1 to 2\"") == ">changed from =1 to =2"
}
