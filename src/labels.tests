fn number(line: Str) -> Text? { read_label(words.split(line))?.number }

test "the usual ways to number a clause" {
  expect number("4. Payment") == "4"
  expect number("4.2A The Buyer") == "4.2A"
  expect number("Section 4.01. Payment") == "4.01"
  expect number("ARTICLE IV") == "Article IV"
  expect number("SCHEDULE 1 - FEES") == "Schedule 1"
  expect number(each("EXHIBIT A-1", "Exhibit A-1 - Fees", "Exhibit A-1 Business Hours"))
    == "Exhibit A-1"
  expect number(each("Exhibit A - Fees", "Exhibit A-Fees")) == "Exhibit A"
  expect number(each("(a) goods", "a) goods", "a. goods")) == "(a)"
  expect number("4.2 Business Continuity") == "4.2"
}

test "figures and sentences aren't labels" {
  expect number(each("30 Business Days", "1.5 million", "1 January 2027", "2.5% a year")) is none
  expect number(each("2027. The", "10,000 Units", "e.g. this", "4.2, and", "")) is none
  expect number(each("Schedule 1 lists the fees", "Clause 4 (Fees) survives")) is none
}
